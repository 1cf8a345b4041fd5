# Reviews

## 2027-01-08, at f1b9122
One bug was found, and it's about speed. No report was wrong.

### Tried
- 10,000 random missions with every option, against a separate model of the rules. They mixed resizes,
  protection, deadlines, ties, lost ranges, missed and empty contacts, and names such as `within`. Every
  report matched, apart from spacing, which wasn't compared.
- Numbers at and past their limits, malformed lines, odd line ends, control characters and wide names.
- The sample cut short at every byte, given twice, and read through a link and a named pipe. A report
  piped back in, and output to a full disk.
- The largest observation, deadline and capacity together, and 540 million blocks on board.

### Bug: a mission with a large backlog takes minutes
This has 7.5 million blocks and 5,000 contacts, and its area of a million blocks fills up:

    awk 'BEGIN { print "area a 1000000"; for (n = 0; n < 5000; n++)
      print "observe o" n " a " 1000 + n * 37 % 1000 "\ncontact north 1000" }' | tmp/main

- **Right answer:** the report, in seconds. Recording more than the contacts can carry is the case that
  the program is for, and each contact here moves only 1,000 blocks. A short Python script got both
  versions' totals in under a second, with 1,333 and 3,661 observations home.
- **What it did:** it gave those totals after 7 minutes 21 seconds. A mission with as many contacts and
  an area of 40,000 blocks took 15 seconds. One observation of a million blocks, in an area of that
  size and followed by 1,000 lines of `contact north 1000`, took 56 seconds.

README.md says that each contact goes over all that's on board, but its only figure for that is 12 seconds.

### For the owner to decide
README.md or NOTES.md allows each of these, but they could hurt a user. All were seen. A `;` separates
a mission's lines.

1. **An area can hold more than its size, and the report doesn't say so.** With
   `area a 5; observe fault a 5 protected; resize a 1; contact north 5`, all five blocks get home from
   an area of one, so a failed bank looks harmless. This is the open question in NOTES.md.
2. **A resize can lose newer blocks, where the ticket takes the oldest.** In the example in NOTES.md,
   `survey` is lost although the ticket's rule would keep it, and the area still doesn't fit.
3. **A very large shrink can end in a panic.** `area a 540000000; observe x a 540000000` gets its report
   with 23 GB of memory. With `resize a 1` added, the C model's process was killed by signal 9,
   apparently for lack of memory. The program exited with 101 and a stack trace that doesn't mention
   memory. README.md says that a mission which outgrows memory gets no report.
4. **README.md's figures for size are easy to plan too low by.** Its 2 bytes a block leave out blocks on
   board: `area a 50000000; observe x a 50000000; contact n 1` took at least 2.3 GB. A thousand resizes
   of a full area of a million blocks, to the same size, took 55 ms each, where it says about 17.
5. **A protected observation can be turned away while routine blocks stay.** With
   `area a 3; observe log a 1 protected; observe survey a 2; observe fault a 1 protected`, both versions
   lose `fault`. The new version can also lose one that the old gets home, as NOTES.md shows. The
   deadlines ticket accepted both, so this needs no new decision.
