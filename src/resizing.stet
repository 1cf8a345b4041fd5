// What a resize costs an area. Both versions decide it this way, each from what it holds itself.
// The C model can't, since it doesn't know which protected blocks have been delivered.
import ./ledger { Ledger, State }
import ./mission { Block, Count, Resize }

// `held` is the area's blocks, oldest first. The oldest are overwritten until the rest fit, but a
// protected one is passed over until it's delivered, even if that leaves the area over its size.
pub fn blocks_to_overwrite(ledger: Ledger, held: [Block], size: Count) -> List<Block> {
  // They're the oldest of those that may be overwritten, and only as many as the area has too many.
  claim result == overwritable(ledger, held).first_items(max(held.size - size, 0))

  // Nothing is lost if it all fits, and no protected block is lost at all.
  claim if held.size <= size { result.is_empty() }
  claim every block in result {
    held.has(block) and not (ledger.is_protected(block) and ledger.state(block) == State.waiting)
  }

  // If the area is left over its size, all that it holds is protected and undelivered.
  claim if held.size - result.size > size {
    held.size - result.size
      == held.count(block => ledger.is_protected(block) and not ledger.is_delivered(block))
  }

  var overwritten = List<Block>()
  for at, block in held {
    // Until it stops, it takes every block that it may.
    invariant overwritten == overwritable(ledger, held[..at])
    invariant overwritten.size <= max(held.size - size, 0)

    if held.size - overwritten.size <= size { break }
    if ledger.is_delivered(block) or not ledger.is_protected(block) { overwritten.push(block) }
  }

  overwritten
}

spec fn overwritable(ledger: Ledger, blocks: [Block]) -> [Block] {
  blocks.filter(block => {
    not ledger.is_protected(block) or ledger.state(block) is some(:acknowledged | :erased)
  })
}

// Returns the numbers of the resizes that leave their area over its size in either version, given
// what it held after each one.
pub fn overfull(resizes: [Resize], old_holdings: [Int], new_holdings: [Int]) -> List<Int> {
  require old_holdings.size == resizes.size and new_holdings.size == resizes.size
  claim every number: Int {
    result.has(number)
      == (resizes.get(number) is some(resize)
        and (old_holdings[number] > resize.size or new_holdings[number] > resize.size))
  }

  // Each is listed once, in the mission's order.
  claim every at in 1..result.size { result[at - 1] < result[at] }

  var numbers = List<Int>()
  for number, resize in resizes {
    if max(old_holdings[number], new_holdings[number]) > resize.size { numbers.push(number) }
  }

  numbers
}
