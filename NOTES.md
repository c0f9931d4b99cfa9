# Notes

## Open questions
None.

## Rules that must always hold
1. A lasting document carries over if it's still in force on some day of the new year, and nothing else does. If it's already there with an end date, that copy stands in for it.
2. Rolling forward twice never duplicates a file or an empty place. The new folder gets each planned place once, and no other.
3. Nothing changes a frozen year, whatever is done in the new one. A year that an older release froze shows just what it did.
4. Only a partner freezes a year, and they get the folder that they previewed, with its owed places.
5. Only the firm's staff decide how long a document lasts.
6. A client never sees, learns anything of or changes another client's folders.
7. A date of three numbers, joined by dots or by hyphens, gives the same title and period as that date written like 2026-03-05.
8. A managing partner is removed only by the one whom `ADMIN_NAME` names, so one always remains.
9. Sending last year's lasting document again never fills a place, in the preview or in the folder.
10. A paper that's still missing when its year is frozen is asked for in the open year, exactly once, until a document fills its place or staff remove it. The one exception is a season's off months, below.
11. A filing that gets 204 leaves its place filled.
12. Filing changes one document's title and period, in one folder, and nothing else that's stored.
13. In names like "March 25th, 2026" and "Feb 25 - Mar 24, 2026", the day of the month never changes the title or the period.

## Other rules
Years
- A financial year is twelve whole months, from a month that's fixed for each client.
- A partner may roll a year forward before it has ended.
- A preview shows what was uploaded to the new year early. So an upload to the old year or the new one puts it out of date.

Documents
- Two uploads are the same document if they have the same name, the same bytes and the same `period` parameter, if any. The second gets 200 and adds nothing. Different bytes under one name are two documents.
- Staff correct a document's title and period by filing it in a place. A wrong name, or a filing that belongs in no place, is corrected by removing the document and uploading it again.
- A filed document keeps its title and period if its place is removed, and when it's carried over. A copy that's uploaded to another year is read by its name.
- A filing in a frozen year gets 409, whatever document and place it names.
- Filing last year's lasting document gets 409, since rules 9 and 11 can't both hold otherwise. So does a copy that an older release left, though it fills places by its name, since it would count toward no series.
- A contact may remove any of their client's documents that's neither lasting nor frozen.
- A carried document has its own end date in each year. If it was also uploaded to the new year and given an end date there, that date stands, even if it has passed. It then isn't shown as carried. If it has no end date there, the carried one replaces it.
- A lasting document has no start date. It's in force on every day up to and including its end date.
- Frozen years' files count toward a client's quota for good.
- For a document that never ends, use 9999-12-31.
- A late document for a frozen year goes in the open one. It counts toward its series by its period, unless it's a yearly one that slipped past a year's end, as below.
- A new upload with no `period` parameter and no year in its name's date is for twelve months earlier than it reads, if it would then itself fill an owed place that's empty. A yearly one may be a month out, as usual. A year at either end of a range counts as a year. An upload from before the roll is never moved, and nor is one that's already stored.

Names
- Month names are English.
- A year by itself, and Q1 to Q4, are the client's financial ones. A month or a quarter with no year is in the folder's year, and a name with no date covers that whole year.
- Two digits straight after a quarter read as they do with FY before them, unless they begin a date, as in "Q3 25 Oct".
- One digit that a hyphen or a dot joins to a four-digit year reads as it does with a zero before it. That isn't so if it directly follows a letter or is a quarter's, or if it or the year is part of another date, as in "Flat-1-2026-03".
- A month's name with a financial year after it reads as it does with that year first, unless the year's second number begins a date, as in "28 March 2026-27 April 2026".
- A day is any number from 1 to 31, so 31.2.26 is for February.
- Such a number after a month's name is its day if "st", "nd", "rd" or "th" follows, or if the two begin a range whose end has a month's name, a day and a four-digit year, in that order. A suffix that's a word apart counts only before a four-digit year, so "Mar 25 St Albans" is for 2025.
- A date's three numbers are no part of another date. A longer run is read as two dates if it can be, and otherwise as the date with the most digits. The 1 in Q1-26-27 is a quarter, and not a day, but "Quarter 1-26-27" has a date, by rule 7.
- Three numbers that follow a date of three numbers and the word "at" are a time, if the same mark joins all three. They make no date, and stay in the title. That date may also be written like "2026_03_05".
- A number after a date that has its month or quarter and a four-digit year stays in the title if a space comes between, unless it begins a second date or ends a financial year. So does one after an underscore, if a hyphen or a dot joins the date's own numbers, as in "2026-03_14" but not "Mar-2026_10".
- A date that leads with its year goes on over a gap that's no wider than its own. So 14 is the day in "2026 03 14" and "2026 March 14", and stays in the title in "2026 03 - 14". In "Visa 2031 March 2026" and "Visa 2031 05 03 2026", the year is 2026.
- Two digits after "2026-03" begin no range, as in "2026-03 - 14 May Street".
- Of two dates that make no range, the last gives the period. The other stays in the title, where 1.5.25 becomes 2025 05 01.
- A date in numbers makes no range with a month's name by itself, as in "31.3.26 - May Ltd".
- "Flat-1-2026-27" is for January 2026, with the title "Flat 27", and "March 2026-27 payroll May Ltd" is for May.

Series and places
- The closing year's folder and the two before it are studied. A document doesn't count if the year before has it as a lasting one.
- Nor does such a document fill a place, whether it was carried or uploaded, before or after the roll, and whatever its end dates. The exception is a copy that an older release left in an open or frozen year, which fills places like any other document.
- A series' documents have the same title, and periods of the same length.
- A monthly or quarterly rhythm is judged on the series' last twelve months, where at least half of the gaps have to fit it. Documents that are dated after the closing year are left out of that if they'd hide the rhythm, as a mistyped year can. Its places are the periods that end in the new year, apart from those already filed in advance.
- A series with a monthly rhythm, stopped or not, is seasonal if its periods end in the same one to eight months of the closing year as of the year before, whichever folders they're in. It recurs, with a `monthly` place for just those months, apart from any filed in advance.
- A yearly series needs two years running, including the one that's closing.
- A series with exactly one place in `never_received` is judged as if that paper had come, in the folder that first expected it. So it counts for nothing once that folder is no longer studied. Owed places alone don't make a document recur.
- A yearly document may come a month early or late, but two in one financial year aren't two years running. Its place is twelve months after the last one, so "Tax return 2025" in 2026's folder asks for 2026's return in 2027's.
- A document that fills a yearly place from a month out, where their periods end in different financial years, counts toward its series as if it had that place's period. That goes for early and late ones, in every folder that's studied, and for others there with its title and period. It still shows its own period.
- A lasting document can also be part of a series, as an insurance policy is. It carries over, and its renewal gets a place.
- A yearly document that's a month from each of two places fills the earlier, if that's still empty. Where their ids don't begin with a month, as in a folder that an older release built, it may fill either.
- Documents with the same title and period fill only one place between them.
- A place is filled only by a document in its own folder, and is empty again if that's removed.
- A place that's still empty is frozen with its year, and the new folder gets it too, as an owed place. Its `owed_from` is the year whose folder first expected it. It stands in for any place that a series asks for with the same title and period. Rolls that an older release did have no owed places.
- A roll that finds a series seasonal doesn't bring forward its empty places that end outside the season, unless they're already owed. They stay in `never_received`, and stay empty in the frozen year.
- `onward=true` also removes each place of that series and folder that has a later period, and was empty before the request. The place that's named needn't be empty.
- `GET /owed` lists just the clients whose open year has an empty owed place. Only its last page is short, however many places are owed.

People
- Every accountant and partner can use every client's folders.
- An invitation works once, for a week. It isn't renewed, a role isn't changed, and a forgotten password isn't reset: remove the person, invite them again, and make them a contact again. That loses no documents.
- A name is taken from when it's invited until that person is removed, whether or not they join. Inviting it again gets 409.
- The managing partner whom `ADMIN_NAME` names when the server starts may remove any other, joined or only invited. If it's missing, or names nobody or someone in a lower role, nobody may until the next start, even if that name is invited meanwhile.
- `ADMIN_NAME` adds an account only once for each name, so it doesn't bring back one that it added before.
