# Notes

## Open questions
- Should 8 MB of any cap on memory be set aside, to close a rare gap in rule 9? Stet sometimes starts
  a further thread in the C model's process, with a stack of that size. If the cap has no room for it,
  the run ends with 101 and "couldn't start another thread", where it should end with 4. This was seen
  twice in about a thousand runs of test/memory.sh's missions, at 24 and 25 MB, and couldn't be made to
  happen. Setting the room aside would refuse some missions that get a report today.

## Rules that must always hold
They bind both versions. The old one wastes contacts and storage, but it breaks no rule.

1. A block counts as delivered only after the ground has acknowledged it.
2. A protected block is never overwritten before it's delivered, and no block is erased before then.
3. No contact carries more blocks than its capacity.
4. Every recorded block is delivered, still waiting or lost, and only one of those.
5. Both versions face the same observations, resizes, contacts and lost acknowledgments, and neither
   sees them coming, even with a deadline to go by.
6. Every observation with a deadline is on time, late, lost, overdue or not yet due, and only one of
   those. It's on time exactly when all its blocks were acknowledged by the end of its due contact.
7. The report's lists are exact. They name just the observations that only one version gets home, those
   that only one gets home on time, and the resizes that leave an area over its size in either.
8. A resize changes no other area, and loses nothing if what the area holds fits in the new size.
9. Room that's never used stops no mission. If the C model is refused memory, the run ends with 4,
   no report and one line about memory, within the limits that README.md gives.

## Other rules
- A full area whose oldest block is protected turns away even protected blocks, and even if routine
  ones lie further on. They still count as recorded. The old version does this even when that oldest
  block has been delivered, but not yet erased.
- The new version may lose a protected observation that way which the old one gets home, since a
  protected one that it puts off can keep its area full. Here it turns away half of `late`:

      area a 2
      area b 1
      observe first a 2 protected
      observe small b 1 protected
      contact north 2
      observe late a 2 protected
      contact south 9

- Overwriting a block that has been delivered loses nothing. A resize overwrites such a block in its
  turn even if it's protected.
- Erasing from the middle of an area closes the gap, so the room can be used at once.
- An observation may be larger than its area. It then loses blocks as it's recorded.
- Acknowledgments arrive when a contact ends, so nothing is resent within the same contact.
- Whether an observation fits in its due contact is judged by slots alone, even in a contact that turns
  out to be missed. A routine one has only the slots that all waiting protected blocks leave.
- An area is declared before it's used. Areas and observations have unique names, but contacts may
  share one.
- Sizes run from 1, and capacities from 0, to 4,294,967,295, since the C model counts in 32 bits. A
  mission's total size has no limit.
- A lost slot has to be within its contact's capacity. Lost slots may overlap and come in any order.
- Lines end with LF or CR LF. Any other line break inside a line is a mistake, even in a comment.
