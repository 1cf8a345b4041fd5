# Reviews

## 2027-01-08, at f1b9122
One bug was found, and it's about speed. No report was wrong.

### Tried
- 10,000 random missions with every option, against a separate model of the rules. They mixed resizes,
  protection, deadlines, ties, lost ranges, missed and empty contacts, and names such as `within`. Every
  report matched, apart from spacing, which wasn't compared.
- Numbers at and past their limits, malformed lines, odd line ends, control characters and wide names.
- The sample cut short at every byte, given twice, and read through a link and a named pipe. A report
  piped back in, and output to a full disk.
- The largest observation, deadline and capacity together, and 540 million blocks on board.

### Bug: a mission with a large backlog takes minutes
This has 7.5 million blocks and 5,000 contacts, and its area of a million blocks fills up:

    awk 'BEGIN { print "area a 1000000"; for (n = 0; n < 5000; n++)
      print "observe o" n " a " 1000 + n * 37 % 1000 "\ncontact north 1000" }' | tmp/main

- **Right answer:** the report, in seconds. Recording more than the contacts can carry is the case that
  the program is for, and each contact here moves only 1,000 blocks. A short Python script got both
  versions' totals in under a second, with 1,333 and 3,661 observations home.
- **What it did:** it gave those totals after 7 minutes 21 seconds. A mission with as many contacts and
  an area of 40,000 blocks took 15 seconds. One observation of a million blocks, in an area of that
  size and followed by 1,000 lines of `contact north 1000`, took 56 seconds.

README.md says that each contact goes over all that's on board, but its only figure for that is 12 seconds.

### For the owner to decide
README.md or NOTES.md allows each of these, but they could hurt a user. All were seen. A `;` separates
a mission's lines.

1. **An area can hold more than its size, and the report doesn't say so.** With
   `area a 5; observe fault a 5 protected; resize a 1; contact north 5`, all five blocks get home from
   an area of one, so a failed bank looks harmless. This is the open question in NOTES.md.
2. **A resize can lose newer blocks, where the ticket takes the oldest.** In the example in NOTES.md,
   `survey` is lost although the ticket's rule would keep it, and the area still doesn't fit.
3. **A very large shrink can end in a panic.** `area a 540000000; observe x a 540000000` gets its report
   with 23 GB of memory. With `resize a 1` added, the C model's process was killed by signal 9,
   apparently for lack of memory. The program exited with 101 and a stack trace that doesn't mention
   memory. README.md says that a mission which outgrows memory gets no report.
4. **README.md's figures for size are easy to plan too low by.** Its 2 bytes a block leave out blocks on
   board: `area a 50000000; observe x a 50000000; contact n 1` took at least 2.3 GB. A thousand resizes
   of a full area of a million blocks, to the same size, took 55 ms each, where it says about 17.
5. **A protected observation can be turned away while routine blocks stay.** With
   `area a 3; observe log a 1 protected; observe survey a 2; observe fault a 1 protected`, both versions
   lose `fault`. The new version can also lose one that the old gets home, as NOTES.md shows. The
   deadlines ticket accepted both, so this needs no new decision.

## 2027-01-08, second review, at bf27249
No new bug was found. The code hasn't changed since the review above, so its bug and questions stand.

### Tried
- 6,000 random missions against a new model of the rules, this time byte for byte, so with spacing. They
  had options in any mix and order, and wide and accented names. Sixty had 1,500 lines, and sixty had
  observations of up to 5,000, 70,000 or 140,000 blocks. Every report matched.
- The tickets' promise of "today's report". The 2,401 of those missions drawn without resizes matched the
  build from before resizing (85c94dc), and 448 without deadlines or `--timing` matched the one from
  before deadlines (f411efe). Two long missions took no longer than they did before deadlines.
- Other kinds of size: a million areas, a million observations, 40,000 resizes of areas of a billion
  blocks, one contact that carries 100 million blocks (36 seconds), and a shrink of 270 million (45).
- Signals to the program and to the C model's process, pausing them, and a mission replaced during its
  run. Each gave the right report or none, and left no process behind.
- Twelve runs at once, one core, caps on memory and open files, closed and nonblocking streams, the
  program reached through a link or moved, odd arguments, and missions in UTF-16 and Latin-1.

### For the owner to decide
All were seen. A `;` separates a mission's lines.

1. **Under a cap on memory, a shrink can be refused for lack of memory.** With `STET_FOREIGN_MB=200`,
   which caps the C model's process, `area a 10000000; observe x a 3` gets its report, and so does an
   area of 9000000. Adding `resize a 9000000` or `resize a 10000000` exits with 4 and "there isn't enough
   memory for the areas". The ticket allows that "if the new size doesn't fit in memory", and here each
   size fits by itself. Without the cap, the shrink works.
2. **An observation that can't get home can cost another its deadline.** With `area science 2;
   area health 2; observe flood science 2 within 1; observe log health 3 protected; contact north 2`,
   `log` has already lost a block, but the new version spends the whole contact on it and gets nothing
   home. The old one gets `flood` home on time. The rules ask for this, and the report does name `flood`.
3. **So can a deadline that turns out to be too tight.** With `area a 20; observe flood a 2 within 3;
   observe survey a 9 within 2; contact n 2; contact n 0; contact n 0`, the new version spends its only
   slots on `survey`, and both end overdue. The old one gets `flood` home on time. The deadlines ticket
   asks for this order.
4. **One name can seem to be in both lists.** With `area a 9; observe storm a 2; observe storm<U+200B> a 1;
   contact north 2`, where the second name ends in a zero-width space, as pasted text may, the report
   seems to say that only the new version gets `storm` home, and that only the old one does. NOTES.md
   allows names that look alike.
5. **Renaming the program stops it.** README.md calls it `onboard`, and says to keep main.foreign beside
   it. Renamed to `onboard`, it exits with 2 and says that onboard.foreign is missing. A link works.
