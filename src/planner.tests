import ./helpers { blocks }
import ./mission { Contact, Count, Observation }

fn Ledger.observe(edit self, size: Count, is_protected: Bool = false) {
  @enter_observation(Observation { name: "", area: 0, size, is_protected }, size)
}

test "protected blocks go first, then the nearest to home, and damaged observations last" {
  var ledger = Ledger()
  ledger.observe(2)
  ledger.observe(3)
  ledger.observe(2)
  ledger.observe(4, is_protected: true)
  ledger.enter_overwrite(Block { observation: 0, index: 0 })
  contents = blocks("0.1 1.0 1.1 1.2 2.0 2.1 3.0 3.1 3.2 3.3")
  capacity = each(0..12)
  expect blocks_to_send(ledger, contents, u32(capacity))
    == blocks("3.0 3.1 3.2 3.3 2.0 2.1 1.0 1.1 1.2 0.1").first_items(capacity)
}

test "a tie goes to the older observation, whichever area it's in" {
  var ledger = Ledger()
  ledger.observe(2)
  ledger.observe(2)
  expect blocks_to_send(ledger, blocks("1.0 1.1 0.0 0.1"), 3) == blocks("0.0 0.1 1.0")
}

test "only the gap is resent, and what's around it is erased" {
  var ledger = Ledger()
  ledger.observe(3)
  sent = blocks("0.0 0.1 0.2")
  _ = ledger.enter_contact(Contact { name: "", capacity: 2 }, blocks("0.0 0.2"))
  expect blocks_to_send(ledger, sent, 3) == blocks("0.1")
  expect blocks_to_erase(ledger, sent) == blocks("0.0 0.2")
}
