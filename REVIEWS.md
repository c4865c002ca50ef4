# Reviews

## 9 January 2027, at 5eef962

One small bug was found, in a message. No wrong time, lost data or panic was seen.

**What was tried,** on the released page in Chromium:

- About 5,500 random steps: times and ranges, choices, moves, call-offs, anchors, repeats, rotations
  and Undo, with Santiago, Cairo, Kathmandu and Kiritimati added. The row's cells, its summary of the
  year and the calendar file were compared with a separate model that uses the tz database, and all
  agreed. So did each proposal's figures with those after accepting it.
- Odd and pasted ranges, a half-hour clock change, the first and last weeks of 2000 to 2099, and
  names with punctuation and emoji.
- Tab, Escape, double clicks, leaving a field without Enter, two tabs, and a phone's width.
- A file that's saved and opened, one that's cut short, a damaged saved table, and full storage.
- 38 offices and 60 meetings, which load in 2 s and take an entry in under 1 s.

Every case below starts from the example, in the week of 1 March 2027 unless it gives another.

### Bugs

1. **A warning says that a meeting is held when it's called off.**
   - Input: for Shipping desk, call off Tue 9 Mar. Type "Wed" under Los Angeles, and call off Wed
     10 Mar as well, since the page warns that it's held. Then type "Tue" there.
   - Right answer: the call-off on Tue 9 Mar applies again, as README.md says. So that week still has
     no meeting, and nothing should say that it has.
   - What it did: it warned "You called off Wed 10 Mar 2027, but the series now has other dates,
     which are held." The report and the calendar file, which has 51 events, rightly leave 9 Mar out.

### For the owner to decide

Each was seen, and follows README.md's rules or isn't covered by them. The likeliest to hurt are first.

1. **A range that's typed across a clock change sets the wrong end for the rest of the year.** In the
   week of 29 March, type "1-4" for Server upgrades under Auckland. Length becomes 4 h, so every
   other month runs from 01:00 until 05:00. No message says so.
2. **A date early next year is taken to be in this one.** In the week of 13 December, Server upgrades
   shows Sun 2 Jan. Type "9 Jan 3:00" under Auckland, meaning the Sunday after. It's read as 9 Jan
   2027, and the series becomes "Second Saturday of the month", without a message.
3. **An evening range without colons is read as a year.** For All hands, "17 Mar 2000-2100" under
   London gives every Friday from 14:00 until 21:00, and shows the year 2000. "1400-1530" works.
4. **A suggestion that "suits everyone" can put a meeting on a holiday.** For Monday kickoff, type
   "Tue 23:00" under Apia, and take the suggestion for "Night in Apia". The meeting of 7 Sep moves to
   Labor Day in Los Angeles. The report lists that afterwards, but the dialog doesn't mention it.
5. **A moved meeting can come to replace the week before's.** Move Monday kickoff's 7 Jun to Tue 8 Jun,
   and then type "Fri" for the series under Apia. The week of 31 May has no meeting, and the week of
   7 June has two. There's no warning.
6. **Two meetings of a series can be moved to one instant.** Move Shipping desk's 8 Jun and 15 Jun each
   to "11 Jun 14:00" in Los Angeles. There's no warning, and the calendar has both.
7. **Renaming a meeting changes every UID in its calendar file,** so a calendar that has the old file
   can't tell that the new one has the same events.
8. **A refused range in the move dialog does change something,** though the ticket says that it
   mustn't. After "14-16" and then "9-5", the waiting time is gone, and "14" gives 1 h and not 2 h.
   Nothing that's saved is touched.
9. **Typing a time in a called-off row holds that date again.** The row shows it, but no message
   does, and README.md doesn't give the rule.
10. **An office that never closes gets "Night"** for a call from 23:30 until 00:30.
11. **A pasted range with thin or no-break spaces is refused,** as in "2:00 – 3:30 PM" with those for
    its spaces. The message shows text that looks right. "2-3 p.m." is refused too.
