# Reviews

## 9 January 2027, at 5eef962

One small bug was found, in a message. No wrong time, lost data or panic was seen.

**What was tried,** on the released page in Chromium:

- About 5,500 random steps: times and ranges, choices, moves, call-offs, anchors, repeats, rotations
  and Undo, with Santiago, Cairo, Kathmandu and Kiritimati added. The row's cells, its summary of the
  year and the calendar file were compared with a separate model that uses the tz database, and all
  agreed. So did each proposal's figures with those after accepting it.
- Odd and pasted ranges, a half-hour clock change, the first and last weeks of 2000 to 2099, and
  names with punctuation and emoji.
- Tab, Escape, double clicks, leaving a field without Enter, two tabs, and a phone's width.
- A file that's saved and opened, one that's cut short, a damaged saved table, and full storage.
- 38 offices and 60 meetings, which load in 2 s and take an entry in under 1 s.

Every case below starts from the example, in the week of 1 March 2027 unless it gives another.

### Bugs

1. **A warning says that a meeting is held when it's called off.**
   - Input: for Shipping desk, call off Tue 9 Mar. Type "Wed" under Los Angeles, and call off Wed
     10 Mar as well, since the page warns that it's held. Then type "Tue" there.
   - Right answer: the call-off on Tue 9 Mar applies again, as README.md says. So that week still has
     no meeting, and nothing should say that it has.
   - What it did: it warned "You called off Wed 10 Mar 2027, but the series now has other dates,
     which are held." The report and the calendar file, which has 51 events, rightly leave 9 Mar out.

### For the owner to decide

Each was seen, and follows README.md's rules or isn't covered by them. The likeliest to hurt are first.

1. **A range that's typed across a clock change sets the wrong end for the rest of the year.** In the
   week of 29 March, type "1-4" for Server upgrades under Auckland. Length becomes 4 h, so every
   other month runs from 01:00 until 05:00. No message says so.
2. **A date early next year is taken to be in this one.** In the week of 13 December, Server upgrades
   shows Sun 2 Jan. Type "9 Jan 3:00" under Auckland, meaning the Sunday after. It's read as 9 Jan
   2027, and the series becomes "Second Saturday of the month", without a message.
3. **An evening range without colons is read as a year.** For All hands, "17 Mar 2000-2100" under
   London gives every Friday from 14:00 until 21:00, and shows the year 2000. "1400-1530" works.
4. **A suggestion that "suits everyone" can put a meeting on a holiday.** For Monday kickoff, type
   "Tue 23:00" under Apia, and take the suggestion for "Night in Apia". The meeting of 7 Sep moves to
   Labor Day in Los Angeles. The report lists that afterwards, but the dialog doesn't mention it.
5. **A moved meeting can come to replace the week before's.** Move Monday kickoff's 7 Jun to Tue 8 Jun,
   and then type "Fri" for the series under Apia. The week of 31 May has no meeting, and the week of
   7 June has two. There's no warning.
6. **Two meetings of a series can be moved to one instant.** Move Shipping desk's 8 Jun and 15 Jun each
   to "11 Jun 14:00" in Los Angeles. There's no warning, and the calendar has both.
7. **Renaming a meeting changes every UID in its calendar file,** so a calendar that has the old file
   can't tell that the new one has the same events.
8. **A refused range in the move dialog does change something,** though the ticket says that it
   mustn't. After "14-16" and then "9-5", the waiting time is gone, and "14" gives 1 h and not 2 h.
   Nothing that's saved is touched.
9. **Typing a time in a called-off row holds that date again.** The row shows it, but no message
   does, and README.md doesn't give the rule.
10. **An office that never closes gets "Night"** for a call from 23:30 until 00:30.
11. **A pasted range with thin or no-break spaces is refused,** as in "2:00 – 3:30 PM" with those for
    its spaces. The message shows text that looks right. "2-3 p.m." is refused too.

## 9 January 2027, a second review, at dd2ee7b

This one looked where the first didn't. One small bug was found, in the table's date line. No wrong
time, lost data or panic was seen.

**What was tried,** on the released page in Chromium:

- 600 random tables, with odd hours, working weeks and holidays, and clocks such as Chatham's, Lord
  Howe's and Havana's. The findings' counts, times and dates, the holidays and the strain all agreed
  with a separate model that uses the tz database, and each clock change that was blamed is real.
  No single time on any weekday's half hours was much fairer than the page's best plan.
- About 11,800 random presses and entries, which also added, changed and removed offices. The table
  was the same after a reload at the end of each run.
- The office's form with real keys: city names, holidays by date, double clicks, Escape and Ctrl+Z.
- A tab that's frozen, or left and brought back by Back, while another tab saves.
- 246 saved tables with one value spoiled in each. Each was refused, or opened without a panic.
- 40 offices with 100 holidays each, and ten years of moves. They load in 2 s, and an entry with Fair
  rotation open takes 1 s.

Every case below starts from the example, in the week of 1 March 2027 unless it gives another.

### Bugs

1. **The date line is drawn three times in one row, since two columns are out of order.**
   - Input: add Brisbane, and then Sydney, both from the list. For All hands, type "13" under London.
   - Right answer: README.md says that the columns are in the order that a new day reaches them,
     which "puts the date line in one place". So Sydney (UTC+11 that week) comes before Brisbane
     (UTC+10), with one line between them. That's what the page shows if Sydney is added first.
   - What it did: the row reads Auckland Thu 02:00, Brisbane Wed 23:00, Sydney Thu 00:00 and London
     Wed 13:00, with a date line between each two of them. The times are right.

### For the owner to decide

Each was seen, and follows README.md's rules or isn't covered by them. The likeliest to hurt are first.

1. **Looking at another repeat and going back can swap a fortnightly series' weeks.** In the week of
   12 April, focus Repeats for Finance check-in, and press Down and then Up. It's "Every other
   Thursday" again, but on 22 Apr and not 15 Apr, and so on all year. No message says so.
2. **A half-typed time is saved on going to another tab,** as someone might to check an email. Type
   "Thu 1" for Shipping desk under Los Angeles, and switch tabs. The series is now Thursdays at 01:00.
3. **Round the new year, the move dialog opens on another date than the row's.** In the week of
   13 December, Server upgrades shows Sun 2 Jan. "Move or call off dates" opens on Sun 5 Dec, and
   "Call off instead" calls that off. The dialog gives the date, but the message after it doesn't.
4. **A time that was chosen for one date can become the whole series'.** In the week of 8 March, add
   "Sun 2:30" under Los Angeles, and choose 03:30. The series is still at 02:30. Type "Sat" there, and
   it's every Saturday at 03:30, without a message.
5. **An unlisted city is saved on a clock that nobody chose.** In Add office, "Wellington" and Enter
   saves it on UTC. "Santiago de Compostela" and Enter saves it on Chile's clock. The form and the
   column show the offset, but nothing asks about it.
6. **Ticking "Every year" doesn't keep a holiday's date.** One that was saved as 17 March 2027 becomes
   1 January.
7. **A moved meeting isn't in the table in the week that it's held.** Move Server upgrades' 7 Mar to
   21 Mar. In the week of 15 March, its row shows 4 Apr.
8. **"No time suits everyone" can be false,** since only half hours are tried. Add Kathmandu, and have
   just it and Apia attend Finance check-in, for 45 min. "Move them" says that no time suits everyone,
   but typing "9" under Kathmandu gives "All 26 suit everyone".
9. **A plan that "Suits everyone" can fall on holidays,** like the first review's gap 4. Fair rotation
   says that of Monday kickoff on Tuesdays. Once it's accepted, the row says "50 of 52 suit everyone".
10. **A new anchor across the date line changes every UID,** like the first review's gap 7. Anchor
    Finance check-in in Pago Pago. Its calendar has the same 26 instants, and none of the old UIDs.
11. **A rotation's times are listed by the clock, and not as they're taken.** Accept the rotation for
    All hands, and type "19" under London in the week of 8 March. It's called "18:00, 19:00 and 21:00
    in turn", but goes 18:00, 21:00, 19:00.
12. **Escape stops closing "Discard your changes?"** Change something in an office's form, and press
    Escape four times. The question stays open from the third on. "Keep editing" still closes it.
