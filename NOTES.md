# Notes

## Open questions
None.

## Rules that must always hold
1. A lasting document carries over if it's still in force on some day of the new year, and nothing else does. If it's already there with an end date, that copy stands in for it.
2. Rolling forward twice never duplicates a file or an empty place. The new folder gets each planned place once, and no other.
3. Nothing changes a frozen year, whatever is done in the new one. A year that an older release froze shows just what it did.
4. Only a partner freezes a year, and they get the folder that they previewed, with its owed places.
5. Only the firm's staff decide how long a document lasts.
6. A client never sees, learns anything of or changes another client's folders.
7. A date of three numbers, joined by dots or by hyphens, gives the same title and period as that date written like 2026-03-05.
8. A managing partner is removed only by the one whom `ADMIN_NAME` names, so one always remains.
9. Last year's lasting document never fills a place, in the preview or in the folder, whether it was carried or sent again, before or after the roll, and whatever its end dates. Nor does it count toward a series, and it can't be filed. The one exception is that a copy which an older release left in an open or frozen year still fills places by its name.
10. A paper that's still missing when its year is frozen is asked for in the open year, exactly once, until a document fills its place or staff remove it. Its owed place stands in for any that a series asks for with the same title and period. The one exception is a place that isn't owed yet, and ends outside a season that the roll finds for its series. A roll that an older release did has no owed places.
11. A filing that gets 204 leaves its place filled.
12. Filing changes one document's title and period, in one folder, and nothing else that's stored.
13. The day of the month never changes the title or the period of a name like "March 25th, 2026" or "Feb 25 - Mar 24, 2026". A number after a month's name is such a day if "st", "nd", "rd" or "th" follows, or if the two begin a range whose end has a month's name, a day and a four-digit year, in that order. A suffix that's a word apart counts only before a four-digit year, so "Mar 25 St Albans" is for 2025.

## Other rules
Years
- A financial year is twelve whole months, from a month that's fixed for each client.
- A partner may roll a year forward before it has ended.
- A preview shows what was uploaded to the new year early. So an upload to the old year or the new one puts it out of date.
- The last year is 9998. Previewing or confirming it gets 409 with `last_year`, and it stays open.

Documents
- Two uploads are the same document if they have the same name, the same bytes and the same `period` parameter, if any. The second gets 200 and adds nothing. Different bytes under one name are two documents.
- A filed document keeps its title and period if its place is removed, and when it's carried over. A copy that's uploaded to another year is read by its name.
- A filing in a frozen year gets 409, whatever document and place it names.
- A lasting document has no start date, and is in force on every day up to and including its end date. For one that never ends, use 9999-12-31.
- A carried document has its own end date in each year. If it was also uploaded to the new year, a date that it was given there stands even if it has passed. If it has none there, the carried one replaces it.
- Frozen years' files count toward a client's quota for good.
- An upload is moved back twelve months only if it's new, has no `period` parameter, and would itself fill the owed place. A year at either end of a range counts as a year.

Names
- Month names are English.
- A year by itself, and Q1 to Q4, are the client's financial ones. A month or a quarter with no year is in the folder's year, and a name with no date covers that whole year.
- Two digits straight after a quarter read as they do with FY before them, unless they begin a date, as in "Q3 25 Oct".
- One digit that a hyphen or a dot joins to a four-digit year reads as it does with a zero before it. That isn't so if it directly follows a letter or is a quarter's, or if it or the year is part of another date, as in "Flat-1-2026-03". A financial year isn't such a date, so "Flat-1-2026-27" is for January 2026, with the title "Flat 27".
- A month's name with a financial year after it reads as it does with that year first, unless the year's second number begins a date, as in "28 March 2026-27 April 2026". So a later month's name gives the period, and "March 2026-27 payroll May Ltd" is for May.
- A day is any number from 1 to 31, so 31.2.26 is for February.
- A date's three numbers are no part of another date. A longer run is read as two dates if it can be, and otherwise as the date with the most digits. The 1 in Q1-26-27 is a quarter, and not a day, but "Quarter 1-26-27" has a date, by rule 7.
- Three numbers that follow a date of three numbers and the word "at" are a time, if the same mark joins all three. That date may also be written like "2026_03_05".
- A space sets a number apart from the whole date before it, unless the number begins a second date or ends a financial year. So does an underscore, if a hyphen or a dot joins the date's own numbers, as in "2026-03_14" but not "Mar-2026_10".
- A date that leads with its year goes on over a gap that's no wider than its own. So 14 is the day in "2026 03 14" and "2026 March 14", and stays in the title in "2026 03 - 14". In "Visa 2031 March 2026" and "Visa 2031 05 03 2026", the year is 2026.
- Two digits after "2026-03" begin no range, as in "2026-03 - 14 May Street".
- Of two dates that make no range, the last gives the period. The other stays in the title, where 1.5.25 becomes 2025 05 01.
- A month's name by itself doesn't end a range that a date in numbers begins, as in "31.3.26 - May Ltd". But it can begin one, so "Anna May - 20260331" and "Anna May to 2026-03-31" run from May 2025 to March 2026. "Anna May - 2026-03-31" and "Anna May - 31.3.26" are for March alone.

Series and places
- The closing year's folder and the two before it are studied.
- A series' documents have the same title, and periods of the same length.
- A document counts toward its series by its period, whichever of those folders it's in. So a late one for a frozen year goes in the open one.
- A monthly or quarterly rhythm is judged on the series' last twelve months, where at least half of the gaps have to fit it. Documents that are dated after the closing year are left out of that if they'd hide the rhythm, as a mistyped year can. Its places are the periods that end in the new year, apart from those that were uploaded in advance.
- A season is the months that a series' periods end in, and has to be the same in the closing year as in the year before. A series with a monthly rhythm can have one even if it has stopped. Its places are `monthly`, and it recurs even if they were all uploaded in advance.
- A yearly series needs two years running, including the one that's closing. Its document may come a month early or late, but two in one financial year aren't two years running. Its place is twelve months after the last one, so "Tax return 2025" in 2026's folder asks for 2026's return in 2027's.
- A document that fills a yearly place from a month out, where their periods end in different financial years, counts toward its series as if it had that place's period. That goes for early and late ones, in every folder that's studied, and for others there with its title and period. It still shows its own period.
- A series' only missing paper is one that's alone of its series in `never_received`. It counts as if it had come in the folder that first expected it, and so for nothing once that folder is no longer studied. Owed places alone don't make a document recur.
- A lasting document can also be part of a series, as an insurance policy is. It carries over, and its renewal gets a place.
- A yearly document that's a month from each of two places fills the earlier, if that's still empty. Where their ids don't begin with a month, as in a folder that an older release built, it may fill either.
- Documents with the same title and period fill only one place between them. A place with just that period comes before a yearly one that's a month from it.
- A place is filled only by a document in its own folder, and is empty again if that's removed.
- `onward=true` goes by which places were empty before the request. The place that's named needn't be empty.
- Only the last page of `GET /owed` is short, however many places are owed.

People
- Every accountant and partner can use every client's folders.
- Logging out ends that token alone, and not the person's others.
- An invitation works once, for a week. It isn't renewed, a role isn't changed, and a forgotten password isn't reset: remove the person, invite them again, and make them a contact again. That loses no documents.
- A name is taken from when it's invited until that person is removed, whether or not they join. Inviting it again gets 409.
- The managing partner whom `ADMIN_NAME` names when the server starts may remove any other, joined or only invited. If it's missing, or names nobody or someone in a lower role, nobody may until the next start, even if that name is invited meanwhile.
- `ADMIN_NAME` adds an account only once for each name, so it doesn't bring back one that it added before.
