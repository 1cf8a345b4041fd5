// What a resize costs an area. Both versions decide it this way, each from what it holds itself.
// The C model can't, since it doesn't know which protected blocks have been delivered.
import ./ledger { Ledger }
import ./mission { Block, Count }

// `held` is the area's blocks, oldest first. The oldest are overwritten until the rest fit, but a
// protected one is passed over until it's delivered, even if that leaves the area over its size.
pub fn blocks_to_overwrite(ledger: Ledger, held: [Block], size: Count) -> List<Block> {
  var overwritten = List<Block>()
  for block in held {
    if held.size - overwritten.size <= size { break }
    if ledger.is_delivered(block) or not ledger.is_protected(block) { overwritten.push(block) }
  }

  overwritten
}
