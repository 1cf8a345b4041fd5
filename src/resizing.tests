import ./helpers { blocks }
import ./mission { Contact, Observation }

// Each observation has two blocks. Only observation 1 is protected, and only 1.1 is delivered.
fn expect_overwritten(held: Str, size: Count, expected: Str) {
  var ledger = Ledger()
  for is_protected in [false, true, false] {
    ledger.enter_observation(Observation { name: "x", area: 0, size: 2, is_protected }, 2)
  }

  _ = ledger.enter_contact(Contact { name: "north", capacity: 1 }, blocks("1.1"))
  expect blocks_to_overwrite(ledger, blocks(held), size) == blocks(expected)
}

test "an area whose blocks fit loses none" {
  expect_overwritten(each("", "0.0", "0.0 1.1 2.0"), Count(each(3, 4, 4294967295)), "")
}

test "the oldest blocks are overwritten, just until the rest fit" {
  expect_overwritten("0.0 0.1 2.0 2.1", 3, "0.0")
  expect_overwritten("0.0 0.1 2.0 2.1", 1, "0.0 0.1 2.0")
}

test "a protected block is overwritten in its turn once it's delivered" {
  expect_overwritten("0.1 1.1 2.0 2.1", 2, "0.1 1.1")
}

test "a protected block that's waiting is passed over" {
  expect_overwritten("0.1 1.0 1.1 2.0 2.1", 2, "0.1 1.1 2.0")
  expect_overwritten("1.0 2.0 2.1", 1, "2.0 2.1")
}
