# Notes

## Open questions
SPEC.md is a brief, so these were decided here. The owner may want them otherwise.

- **Do the rules bind the old version too?** Taken as yes. It wastes contacts and storage, but it
  breaks no rule.
- **May a protected observation be turned away?** Yes. Recording is kept as it is: when an area is
  full and its oldest block is protected, new blocks are refused, even protected ones, and even if
  routine blocks lie further on. They count as recorded and lost ("no room"). The old version does
  this even when that oldest block has been delivered, but not yet erased. Overwriting the oldest
  routine block instead would save more protected ones, but changes how the C model records.
- **May the new version lose a protected observation that the old one gets home?** It can today. It
  sends the protected observation with the fewest blocks left first, so a larger one can keep its area
  full. Sending the oldest first would avoid the case below, but can finish fewer in a short contact.
  Here the new version turns away half of `late`:

      area a 2
      area b 1
      observe first a 2 protected
      observe small b 1 protected
      contact north 2
      observe late a 2 protected
      contact south 9

- **Should a mission's total size be limited?** It isn't, so three observations of the largest size
  need 26 GB. A limit would refuse such a mission with a message. Running it would take a ledger that
  counts lost blocks by spans, and not one by one.
- **What are "the same lost acknowledgments" when the versions send different blocks?** A loss
  belongs to a slot of a contact, as a radio fade would, and hits whichever block was sent in it.
- **When is an observation home?** When every one of its blocks has been acknowledged. One that's
  still waiting when the schedule ends isn't home.

## Rules that must always hold
1. A block counts as delivered only after the ground has acknowledged it.
2. A protected block is never overwritten before it's delivered, and no block is erased before then.
3. No contact carries more blocks than its capacity.
4. Every recorded block is delivered, still waiting or lost, and only one of those.
5. Both versions face the same observations and lost acknowledgments, and neither sees them coming.
6. The report names every observation that only one version gets home, and names no other as such.

## Other rules
- Neither version erases an undelivered block to make room, even one of an observation that can no
  longer get home. The new version still sends such blocks, after the others of their kind.
- Acknowledgments arrive when a contact ends, so nothing is resent within the same contact.
- Erasing from the middle of an area closes the gap, so the room can be used at once.
- Overwriting a block that has been delivered loses nothing.
- An observation may be larger than its area. It then loses blocks as it's recorded.
- An area is declared before it's used. Areas and observations have unique names, but contacts may
  share one.
- A name can't have a control character or a direction mark, since the report couldn't show it.
  Names are compared byte by byte, so two that only look alike are different.
- Sizes run from 1, and capacities from 0, to 4,294,967,295, since the C model counts in 32 bits.
- A lost slot has to be within its contact's capacity. Lost slots may overlap and come in any order.
- Lines end with LF or CR LF. Any other line break inside a line is a mistake, even in a comment.
