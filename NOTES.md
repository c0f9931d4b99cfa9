# Notes

## Open questions
- **Does a lasting document have a start date?** The spec gives only end dates, so a document counts as in force on every day up to and including its end date. A lease that's signed early is carried along, and not lost.
- **May a year be rolled forward before it has ended?** The spec doesn't forbid it, so that's left to the partner. Nothing thaws a year.
- **Can a financial year begin in the middle of a month,** as on 6 April? Here it's twelve whole months, from a month that's fixed for each client.

## Rules that must always hold
1. A lasting document carries over if it's still in force on some day of the new year, and nothing else does.
2. Rolling forward twice never duplicates a file or an empty place.
3. Nothing changes a frozen year, whatever is done in the new one.
4. Only a partner freezes a year, and they get the folder that they previewed.
5. Only the firm's staff decide how long a document lasts.
6. A client never sees or changes another client's folders.
