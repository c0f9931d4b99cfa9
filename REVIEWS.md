# Reviews

## 2027-01-08, at c3785d6

I ran the built server, and found three bugs. I tried about 60 kinds of name, series over as many as seven years, late and early papers, filing and writing off, bad bodies, and the first and last years that are allowed.

Nothing went wrong with strangers, repeated requests, a kill and restart, 40 races of two filings and two rolls, or an upload that was cut short, or overtaken by a roll or by its contact's removal. A 256 MiB file came back whole. Folders of 5,000 documents rolled in under a second, and `/owed` took 0.3 s for 12,500 clients, most of them empty. I didn't try the 50 GiB quota, a full disk or an older release's data.

Below, years begin in January, each case has a new client, and files have different bytes unless one is sent again.

### Bugs, worst first

**1. In `March 25th, 2026`, the day is taken for the year.** Which days go wrong depends on the folder's year.
- Input: upload `Payslip January 25th, 2026.pdf` to `Payslip December 25th, 2026.pdf` to 2026, and roll.
- Right: they're for 2026-01 to 2026-12, since each name gives its year in full. They recur, and 2027 gets twelve places, as it does with `24th`.
- Seen: they're for 2025-01 to 2025-12. All twelve lapse, and 2027 gets no places. With `27th` they're for 2027, and lapse too.
- With `28th`, 2026 is right. But `Payslip January 28th, 2027.pdf` and the rest, in 2027, are then for 2028. They fill none of the twelve places, and the next preview has them all under `lapses`, with twelve `never_received`.

**2. The same happens to a statement's first day, in `Feb 25 - Mar 24, 2026`.**
- Input: upload `Card Dec 25 - Jan 24, 2026.pdf`, `Card Jan 25 - Feb 24, 2026.pdf` and so on, up to `Card Nov 25 - Dec 24, 2026.pdf`, to 2026. Roll, and upload 2027's twelve to 2027.
- Right: `Jan 25 - Feb 24, 2026` is for 2026-01..2026-02, since 25 is a day just as 24 is. All twelve recur, and 2027's fill their places, as they do with the days 15 and 14.
- Seen: it's for 2025-01..2026-02. 2027 gets twelve places of fourteen months each, such as 2025-12..2027-01, and its statements fill none.
- With the days 27 and 26, all twelve lapse. With 26 and 25, one lapses, and 2027's leave eleven places empty.

**3. Filing a yearly paper's second page makes the next year ask for that paper twice,** if its first page came a month late.
- Input: 2024 has `Insurance March 2024.pdf`, 2025 has `Insurance March 2025.pdf`, and both are rolled. Keep the id of 2026's one place, for 2026-03. Upload `Insurance April 2026.pdf`, which fills it. Upload `scan0002.pdf`, file it in that place (204), and roll.
- Right: 2027 has one place, as the preview showed before the filing. README.md lets several documents share a place, and NOTES.md lets a yearly paper be a month late, with its next place "twelve months after the last one".
- Seen: 2027 has two, for 2027-03 and 2027-04. The client sends one paper every April, yet by 2029 owes 2027-03 and 2028-03, and `/owed` lists them.
- It needs no filing: `Insurance 30.3.25.pdf` in 2025, with `Insurance 30.3.26.pdf` and `Insurance 2.4.26.pdf` in 2026, gives the same two places.

### For the owner to decide

Each of these follows README.md or NOTES.md, and I saw it happen. Each could hurt a user.

A leaver can get back in:
- A managing partner invites another, keeps the code, and is removed. They join with the code, and can read clients' folders again.

A place is filled by the wrong paper, so nobody chases the right one:
- 2025's lasting `Policy.pdf` was uploaded with `period=2025-01..2025-12`. The same name and bytes, sent to 2026 with no `period`, fill the renewal's place. So does a copy named `policy.pdf`, and so does a policy that ended in 2025 and is sent to 2027. A copy that's sent with another `period` can also be filed, where the original gets 409.
- December 2025 is still owed in 2027. `Bank Dec 25.pdf`, named like the rest of its series, fills December 2027's place, and leaves the owed one empty.
- 2026's `Bank Dec.pdf`, sent again to 2027 with the same bytes, fills December 2027's place.
- A fee has yearly places for June and July. File a scan in June's and remove that place, and the scan fills July's.
- `Rent Flat 12 March 2025.pdf` and `Rent Flat 14 March 2025.pdf` are one series, so two flats share twelve places.

A live series is no longer asked for:
- September to December 2026's statements are uploaded to 2027 before the roll, as they might be in January. The preview calls them `never_received` and lets the series lapse, so 2027 has no empty place, even if its January statement is there too.
- A year of twelve scans is rolled before they're filed. They can be sent again and filed in the owed places, but 2027 has no places for its own scans, and 2028 gets none. Staff can't add a place.
- Statements named like `Card Feb 5 - Mar 4, 2026.pdf` or `Bank 6 April 2026 to 5 May 2026.pdf` all lapse, since a day of one digit is left in the title.

A paper is asked for wrongly, or given the wrong date:
- `scan0001.pdf` in two years running makes a yearly series. So do `IMG_2031.jpg` and `IMG_2032.jpg` in 2026 alone, which ask for "IMG" for 2033.
- If 2026 has `Policy 2026.pdf` and `Policy 2027.pdf`, 2027 asks for 2028's, which is owed as soon as 2028 opens.
- What's written off can come back. An account that closed in September gets twelve new places. And if `Tax 2026.pdf` fills its owed place in 2027, and staff remove 2027's own place, 2028 asks for 2027's again.
- A time is read as a date, so `Receipt 2026-03-05 at 14.07.27.jpeg` is for 2027-07.

Staff may not get what they think:
- A contact can undo a filing by removing the scan. Sent again, it has the same id, and isn't filed.
- A filled place's id isn't listed, so a second page can be filed only by someone who kept it.
- Confirming a frozen year gets 200 with any id, even though that preview wasn't the one that was built.
