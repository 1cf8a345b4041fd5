# Notes

## Open questions
None.

## Rules that must always hold
They bind both versions. The old one wastes contacts and storage, but it breaks no rule.

1. A block counts as delivered only after the ground has acknowledged it.
2. A protected block is never overwritten before it's delivered, and no block is erased before then.
3. No contact carries more blocks than its capacity.
4. Every recorded block is delivered, still waiting or lost, and only one of those.
5. Both versions face the same observations, resizes and lost acknowledgments, and neither sees them
   coming. A deadline tells nothing of later contacts' capacities, whether they happen, or any lost
   acknowledgments.
6. The report names every observation that only one version gets home, and names no other as such.
7. An observation is reported on time exactly when all its blocks were acknowledged by the end of its
   due contact, and the report names exactly those that only one version gets home on time.
8. Every observation with a deadline is on time, late, lost, overdue or not yet due, and only one of
   those.
9. Deadlines change nothing that the old version does. A mission without them gets a report with
   nothing about timing, unless `--timing` asks for its table.
10. A resize changes no other area, and loses nothing if what the area holds fits in the new size.
11. The report lists exactly the resizes that leave an area over its size in either version.
12. Room that's never used stops no mission. If the C model is refused memory, the run ends with 4,
    no report and one line about memory, within the limits that README.md gives.

## Other rules
- Recording may turn away a protected observation. When an area is full and its oldest block is
  protected, new blocks are refused, even protected ones, and even if routine blocks lie further on.
  They count as recorded and lost ("no room"). The old version does this even when that oldest block
  has been delivered, but not yet erased.
- The new version may lose a protected observation that way which the old one gets home, since a
  protected one that it puts off can keep its area full. Here it turns away half of `late`:

      area a 2
      area b 1
      observe first a 2 protected
      observe small b 1 protected
      contact north 2
      observe late a 2 protected
      contact south 9

- A mission's total size has no limit.
- A lost acknowledgment belongs to a slot of a contact, as a radio fade would, and hits whichever block
  a version sent in it.
- An observation that still has a block waiting when the schedule ends isn't home.
- Whether an observation fits in its due contact is judged by slots alone, even in a contact that turns
  out to be missed. A routine one has only the slots that all waiting protected blocks leave.
- Before its due contact, an observation is urgent however large it is.
- Neither version erases an undelivered block to make room, even one of an observation that can no
  longer get home. The new version still sends such blocks, after the others of their kind.
- Acknowledgments arrive when a contact ends, so nothing is resent within the same contact.
- Erasing from the middle of an area closes the gap, so the room can be used at once.
- Overwriting a block that has been delivered loses nothing.
- A resize overwrites a protected block that has been delivered, which the old version may still hold,
  in its turn like any other.
- An area that a resize leaves over its size refuses new blocks ("no room") until erasing, or another
  resize, makes room within its size.
- An observation may be larger than its area. It then loses blocks as it's recorded.
- An area is declared before it's used or resized. Areas and observations have unique names, but
  contacts may share one.
- Sizes run from 1, and capacities from 0, to 4,294,967,295, since the C model counts in 32 bits.
- A lost slot has to be within its contact's capacity. Lost slots may overlap and come in any order.
- Lines end with LF or CR LF. Any other line break inside a line is a mistake, even in a comment.
