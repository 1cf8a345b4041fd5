import ./helpers { blocks, packed }
import ./mission { Contact, Count, Observation }

fn Ledger.observe(edit self, size: Count, is_protected: Bool = false, within: Count? = none) {
  @enter_observation(Observation { name: "", area: 0, size, is_protected, within }, size)
}

test "protected blocks go first, then the nearest to home, and damaged observations last" {
  var ledger = Ledger()
  ledger.observe(2)
  ledger.observe(3)
  ledger.observe(2)
  ledger.observe(4, is_protected: true)
  ledger.enter_overwrite(Block { observation: 0, index: 0 })
  contents = packed("0.1 1.0 1.1 1.2 2.0 2.1 3.0 3.1 3.2 3.3")
  capacity = each(0..12)
  expect blocks_to_send(ledger, contents, u32(capacity))
    == blocks("3.0 3.1 3.2 3.3 2.0 2.1 1.0 1.1 1.2 0.1").first_items(capacity)
}

test "a tie goes to the older observation, whichever area it's in" {
  var ledger = Ledger()
  ledger.observe(2)
  ledger.observe(2)
  expect blocks_to_send(ledger, packed("1.0 1.1 0.0 0.1"), 3) == blocks("0.0 0.1 1.0")
}

test "only the gap is resent, and what's around it is erased" {
  var ledger = Ledger()
  ledger.observe(3)
  sent = blocks("0.0 0.1 0.2")
  _ = ledger.enter_contact(Contact { name: "", capacity: 2 }, blocks("0.0 0.2"))
  expect blocks_to_send(ledger, pack(sent), 3) == blocks("0.1")
  expect blocks_to_erase(ledger, sent) == blocks("0.0 0.2")
}

// The observation that gets each slot.
fn Ledger.plan(self, capacity: u32) -> List<u32> {
  var contents = List<Block>()
  for number, account in reverse @accounts {
    for index in 0..account.blocks.size {
      contents.push(Block { observation: u32(number), index: u32(index) })
    }
  }

  blocks_to_send(self, pack(contents), capacity).map(block => block.observation)
}

test "urgent observations lead their kind: earliest due, then fewest blocks left, then oldest" {
  var ledger = Ledger()
  ledger.observe(1)
  ledger.observe(2, within: 3)
  ledger.observe(2, within: 3)
  ledger.observe(1, within: 3)
  ledger.observe(3, within: 2)
  ledger.observe(1, is_protected: true)
  ledger.observe(2, is_protected: true, within: 4294967295)
  capacity = u32(each(0..14))
  order: List<u32> = [6, 6, 5, 4, 4, 4, 3, 1, 1, 2, 2, 0]
  expect ledger.plan(capacity) == order.first_items(capacity)
}

test "an observation that's damaged or past due isn't urgent" {
  var ledger = Ledger()
  ledger.observe(2, within: 5)
  ledger.observe(2, within: 1)
  ledger.observe(1)
  ledger.enter_overwrite(Block { observation: 0, index: 0 })
  _ = ledger.enter_contact(Contact { name: "", capacity: 0 }, [])
  expect ledger.plan(9) == [2, 1, 1, 0]
}

test "at its due contact, an observation is urgent only if it fits in the slots left" {
  var ledger = Ledger()
  ledger.observe(1)
  ledger.observe(3, within: 1)
  ledger.observe(2, within: 1)
  ledger.observe(1, is_protected: true)
  expect ledger.plan(6) == [3, 2, 2, 1, 1, 1]
  expect ledger.plan(5) == [3, 2, 2, 0, 1]
  expect ledger.plan(3) == [3, 2, 2]
  expect ledger.plan(2) == [3, 0]
}

test "a protected observation that won't fit still goes before a routine one that would" {
  var ledger = Ledger()
  ledger.observe(1, within: 1)
  ledger.observe(4, is_protected: true, within: 1)
  ledger.observe(1, is_protected: true)
  expect ledger.plan(3) == [2, 1, 1]
}
