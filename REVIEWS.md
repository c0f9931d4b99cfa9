# Reviews

## 2027-01-08, at c3785d6

I ran the built server, and found three bugs. I tried about 60 kinds of name, series over as many as seven years, late and early papers, filing and writing off, bad bodies, and the first and last years that are allowed.

Nothing went wrong with strangers, repeated requests, a kill and restart, 40 races of two filings and two rolls, or an upload that was cut short, or overtaken by a roll or by its contact's removal. A 256 MiB file came back whole. Folders of 5,000 documents rolled in under a second, and `/owed` took 0.3 s for 12,500 clients, most of them empty. I didn't try the 50 GiB quota, a full disk or an older release's data.

Below, years begin in January, each case has a new client, and files have different bytes unless one is sent again.

### Bugs, worst first

**1. In `March 25th, 2026`, the day is taken for the year.** Which days go wrong depends on the folder's year.
- Input: upload `Payslip January 25th, 2026.pdf` to `Payslip December 25th, 2026.pdf` to 2026, and roll.
- Right: they're for 2026-01 to 2026-12, since each name gives its year in full. They recur, and 2027 gets twelve places, as it does with `24th`.
- Seen: they're for 2025-01 to 2025-12. All twelve lapse, and 2027 gets no places. With `27th` they're for 2027, and lapse too.
- With `28th`, 2026 is right. But `Payslip January 28th, 2027.pdf` and the rest, in 2027, are then for 2028. They fill none of the twelve places, and the next preview has them all under `lapses`, with twelve `never_received`.

**2. The same happens to a statement's first day, in `Feb 25 - Mar 24, 2026`.**
- Input: upload `Card Dec 25 - Jan 24, 2026.pdf`, `Card Jan 25 - Feb 24, 2026.pdf` and so on, up to `Card Nov 25 - Dec 24, 2026.pdf`, to 2026. Roll, and upload 2027's twelve to 2027.
- Right: `Jan 25 - Feb 24, 2026` is for 2026-01..2026-02, since 25 is a day just as 24 is. All twelve recur, and 2027's fill their places, as they do with the days 15 and 14.
- Seen: it's for 2025-01..2026-02. 2027 gets twelve places of fourteen months each, such as 2025-12..2027-01, and its statements fill none.
- With the days 27 and 26, all twelve lapse. With 26 and 25, one lapses, and 2027's leave eleven places empty.

**3. Filing a yearly paper's second page makes the next year ask for that paper twice,** if its first page came a month late.
- Input: 2024 has `Insurance March 2024.pdf`, 2025 has `Insurance March 2025.pdf`, and both are rolled. Keep the id of 2026's one place, for 2026-03. Upload `Insurance April 2026.pdf`, which fills it. Upload `scan0002.pdf`, file it in that place (204), and roll.
- Right: 2027 has one place, as the preview showed before the filing. README.md lets several documents share a place, and NOTES.md lets a yearly paper be a month late, with its next place "twelve months after the last one".
- Seen: 2027 has two, for 2027-03 and 2027-04. The client sends one paper every April, yet by 2029 owes 2027-03 and 2028-03, and `/owed` lists them.
- It needs no filing: `Insurance 30.3.25.pdf` in 2025, with `Insurance 30.3.26.pdf` and `Insurance 2.4.26.pdf` in 2026, gives the same two places.

### For the owner to decide

Each of these follows README.md or NOTES.md, and I saw it happen. Each could hurt a user.

A leaver can get back in:
- A managing partner invites another, keeps the code, and is removed. They join with the code, and can read clients' folders again.

A place is filled by the wrong paper, so nobody chases the right one:
- 2025's lasting `Policy.pdf` was uploaded with `period=2025-01..2025-12`. The same name and bytes, sent to 2026 with no `period`, fill the renewal's place. So does a copy named `policy.pdf`, and so does a policy that ended in 2025 and is sent to 2027. A copy that's sent with another `period` can also be filed, where the original gets 409.
- December 2025 is still owed in 2027. `Bank Dec 25.pdf`, named like the rest of its series, fills December 2027's place, and leaves the owed one empty.
- 2026's `Bank Dec.pdf`, sent again to 2027 with the same bytes, fills December 2027's place.
- A fee has yearly places for June and July. File a scan in June's and remove that place, and the scan fills July's.
- `Rent Flat 12 March 2025.pdf` and `Rent Flat 14 March 2025.pdf` are one series, so two flats share twelve places.

A live series is no longer asked for:
- September to December 2026's statements are uploaded to 2027 before the roll, as they might be in January. The preview calls them `never_received` and lets the series lapse, so 2027 has no empty place, even if its January statement is there too.
- A year of twelve scans is rolled before they're filed. They can be sent again and filed in the owed places, but 2027 has no places for its own scans, and 2028 gets none. Staff can't add a place.
- Statements named like `Card Feb 5 - Mar 4, 2026.pdf` or `Bank 6 April 2026 to 5 May 2026.pdf` all lapse, since a day of one digit is left in the title.

A paper is asked for wrongly, or given the wrong date:
- `scan0001.pdf` in two years running makes a yearly series. So do `IMG_2031.jpg` and `IMG_2032.jpg` in 2026 alone, which ask for "IMG" for 2033.
- If 2026 has `Policy 2026.pdf` and `Policy 2027.pdf`, 2027 asks for 2028's, which is owed as soon as 2028 opens.
- What's written off can come back. An account that closed in September gets twelve new places. And if `Tax 2026.pdf` fills its owed place in 2027, and staff remove 2027's own place, 2028 asks for 2027's again.
- A time is read as a date, so `Receipt 2026-03-05 at 14.07.27.jpeg` is for 2027-07.

Staff may not get what they think:
- A contact can undo a filing by removing the scan. Sent again, it has the same id, and isn't filed.
- A filled place's id isn't listed, so a second page can be filed only by someone who kept it.
- Confirming a frozen year gets 200 with any id, even though that preview wasn't the one that was built.

## 2027-01-08, at edf4b33, a second review

I ran the built server, looked where the review above didn't, and found four more bugs. I followed about 70 patterns of name through two years, most of them with a number or a person's name beside the date. I also tried yearly papers that drift across a year's end, uneven series, and end dates on each side of the new year's first day, for all twelve first months.

Nothing went wrong with:
- Data from the release at b5bb129, which showed the same, and could be filed, written off and rolled.
- The limit of 100,000 files, which was exact after repeats, twenty rolls and a removal, and held after a restart.
- 300 clients with 66,000 documents, rolled eight at a time. They took about a second in all, and `/owed` took under 0.1 s.
- Idempotency keys, changing a password, logging out, and pages of one item.
- Empty, chunked and slow uploads, odd characters in names, a resumed download, and a removal during a download.
- A stored file that was cut or altered (503), a journal that was cut in half (no start) or in its last line (a warning), a linked data folder, and a second server on the same data (no start).
- Writes that failed at a limit on file size. They got 507, and every accepted upload was listed after a kill and restart.

I didn't try the 50 GiB quota, or a disk that was really full.

Below, years begin in January unless a case says otherwise, each case has a new client, and files have different bytes.

### Bugs, worst first

They're numbered on from the three above.

**4. A house number after `2026-03` is dropped, so one property's papers fill another's places.**
- Input: upload `Rent 2026-01 - 14 High Street.pdf` to `Rent 2026-12 - 14 High Street.pdf` to 2026, and the same twelve for `16 High Street`. Roll, upload just number 14's twelve for 2027, and roll again.
- Right: 2027 gets 24 places, and number 16's twelve are then owed, as happens with the numbers 34 and 36. README.md says that a date's three numbers are joined by two dots or two hyphens, and that "Numbers that make no date stay in the title". Its limit is for a number just before a month's name, and it gives dates like `2026-03` as the way around that.
- Seen: 2027 gets twelve places, titled "Rent High Street", and number 14's papers fill them all. A year of number 16's papers is missing, and `/owed` doesn't list the client.

**5. A number after a complete date replaces its month or its year, and the series lapses.**
- Input: upload `Rent January 2026 - 10 High Street.pdf` to `Rent December 2026 - 10 High Street.pdf` to 2026, and roll.
- Right: each is for the month that its name spells out. They recur, and 2027 gets twelve places, as it does with `9 High Street` or `14 High Street`.
- Seen: all twelve are for 2026-10. They lapse, and 2027 gets no places.
- Likewise, `Bank March 2026 04-00-04.pdf`, with a sort code, is for 2026-04. `Accounts March 2026 (12 months).pdf` is for 2026-12, and `VAT Q1 2026 - 10 High Street.pdf` is for 2026-10.
- `Visa_2026-03_2031.pdf`, with a card's last digits, is for 2031-03, and a year of those lapse. `Visa 2026-03 2031.pdf` is read rightly.

**6. A yearly paper that's a few days late, across the year's end, starts a second series that the client is chased for.** Unlike bug 3, this needs only one document for each renewal.
- Input: 2024 has `Insurance 30.12.24.pdf`, 2025 has `Insurance 30.12.25.pdf`, 2026 has nothing, and all three are rolled. Upload `Insurance 2.1.27.pdf` to 2027, which fills the owed place for 2026-12, and `Insurance 30.12.27.pdf`, which fills the one for 2027-12. Roll.
- Right: 2028 has one place, for 2028-12. NOTES.md lets a yearly paper be a month late, and its place is "twelve months after the last one". The same slip in June (30.6.25, 2.7.26, 30.6.27) gives just 2028-06.
- Seen: 2028's only place is for 2028-01, one month after the last paper. Upload `Insurance 30.12.28.pdf`, and roll again. Every renewal has come, yet `/owed` lists 2028-01, and 2029 also asks for both 2029-01 and 2029-12.
- If the renewal stays in January, with just `2.1.27` in 2027, then 2028 asks for the next one twice, as 2027-12 and as 2028-01. After `Insurance 2.1.28.pdf` comes, `/owed` still lists 2027-12.

**7. A name like May, before a date in numbers, makes a range with it.**
- Input: upload `Payslip Anna May - 20260131.pdf` to `Payslip Anna May - 20261231.pdf`, one for each month's last day, to 2026, and roll. `202601` to `202612` do the same.
- Right: each is for its one month, and 2027 gets twelve places, as it does with `Anna May - 2026-01-31`. NOTES.md says that "A date in numbers makes no range with a month's name by itself".
- Seen: March's is for 2025-05..2026-03. All twelve lapse, and 2027 gets no places.

### For the owner to decide

README.md and NOTES.md allow each of these, or don't rule it out, and I saw it happen. Each could hurt a user.

A live series is no longer asked for:
- After `Insurance 2.1.24.pdf` and `Insurance 2.1.25.pdf`, `Insurance 30.12.25.pdf` fills 2026's place, and then lapses. 2027 gets no place, though it would have had one if the paper hadn't come.
- A client's years begin in July, and they name each for its end, so 2025's folder has `VAT Q1 FY26.pdf` to `VAT Q4 FY26.pdf`. Those lapse every year. So do the monthly papers of a client who always sends them a year behind.
- A fee for January, April and July lapses every year, while one for January, April and September recurs.
- A carried lease that is removed and sent again has no end date. It lapses at the next roll, unless staff date it again.
- A year of names like `Bank 31032026.pdf`, `Bank 03-26.pdf`, `VAT 1Q26.pdf` or `Payroll Q1 March.pdf` all lapse. So do names like `Payslip Mar 26 Jan Kowalski.pdf`, which are all for January.

A client is chased for papers that they sent, or that don't exist:
- `FY26 Management accounts March 2026.pdf` keeps "FY26" in its title, so the next year's `FY27 …` fill none of the twelve places. The same goes for `Payslip 2026-27 31.03.2026.pdf` and `VAT Q1 2026 31.03.2026.pdf`.
- In a year from April 2026, `Payroll March 26-27.pdf` is for March 2026, with the title "Payroll 27". The next year's fill no places.
- `Rent March 2026 - 27 High Street.pdf` loses its 27 to a financial year. 2027's keep it, and so fill no places.
- Tax that's paid in January, April, June and September is asked for in March, June, September and December. Two more are owed each year.
- `Accounts 2021.pdf` to `Accounts 2026.pdf` are each in their own year. Copies of 2021's and 2022's, sent to 2026, make 2027 ask for 2023's.
- A season of September to December gets twelve new places if its last two papers are late.
