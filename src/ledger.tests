import ./helpers { blocks, packed, span }
import ./mission { Count, Slots }

const routine = Block { observation: 0, index: 0 }
const protected = Block { observation: 1, index: 0 }
const turned_away = Block { observation: 1, index: 1 }
const unknown = Block { observation: 2, index: 0 }
const clear_contact = Contact { name: "north", capacity: 2 }

fn sample() -> Ledger {
  var ledger = Ledger()
  ledger.enter_observation(Observation { name: "a", area: 0, size: 1, is_protected: false }, 1)
  ledger.enter_observation(Observation { name: "b", area: 0, size: 2, is_protected: true }, 1)
  ledger
}

fn Ledger.states(self) -> List<State> { @accounts.flat_map(account => account.blocks) }

test "a block that's sent is delivered only if it's acknowledged" {
  var ledger = sample()
  contact = Contact { ..clear_contact, lost: [Slots { first: 1, last: 1 }] }
  expect ledger.enter_contact(contact, [routine, protected]) == [false, true]
  expect ledger.states() == [:waiting, :acknowledged, :refused]
}

test "an overwrite loses a block only if it's still waiting" {
  var ledger = sample()
  _ = ledger.enter_contact(clear_contact, [protected])
  ledger.enter_overwrite(routine)
  ledger.enter_overwrite(protected)
  expect ledger.states() == [:overwritten, :erased, :refused]
}

test "an entry that breaks a rule is refused, and changes nothing" {
  var ledger = sample()
  absent = each(turned_away, unknown)
  expect ledger.enter_overwrite(protected) fails :overwrote_protected
  expect ledger.enter_overwrite(absent) fails :not_aboard
  expect ledger.enter_erasure(each(routine, protected)) fails :erased_undelivered
  expect ledger.enter_erasure(absent) fails :not_aboard
  expect ledger.enter_contact(clear_contact, [routine, absent]) fails :not_aboard
  expect ledger.enter_contact(clear_contact, [routine, protected, routine]) fails :over_capacity
  expect ledger == sample()
}

test "the audit finds a block that's missing, repeated or shouldn't be there" {
  sample().audit(packed("1.0 0.0"))
  wrong = each("0.0", "0.0 0.0", "0.0 1.1", "0.0 1.0 1.0", "0.0 1.0 2.0")
  expect sample().audit(packed(wrong)) fails :wrong_contents
}

test "the audit takes the blocks in any order, and finds a repeat wherever it is" {
  var ledger = sample()
  ledger.enter_observation(Observation { name: "c", area: 0, size: 2, is_protected: false }, 2)
  ledger.audit(packed(each("0.0 1.0 2.0 2.1", "2.1 2.0 1.0 0.0", "2.0 0.0 2.1 1.0")))
  wrong = each("0.0 1.0 2.0 2.0", "2.0 0.0 1.0 2.0", "0.0 2.0 2.1 2.0")
  expect ledger.audit(packed(wrong)) fails :wrong_contents
}

test "the audit looks at every block of a long span" {
  var ledger = Ledger()
  ledger.enter_observation(Observation { name: "a", area: 0, size: 100, is_protected: false }, 100)
  gone = u32(each(1..99))
  ledger.enter_overwrite(Block { observation: 0, index: gone })
  ledger.audit([span(0, 0, gone - 1), span(0, gone + 1, 99)])
  expect ledger.audit([span(0, 0, 98)]) fails :wrong_contents
  expect ledger.audit([span(0, 0, gone - 1), span(0, gone + 2, 100)]) fails :wrong_contents
}

test "the audit finds spans that overlap, though the count is right" {
  var ledger = Ledger()
  ledger.enter_observation(Observation { name: "a", area: 0, size: 6, is_protected: false }, 6)
  expect ledger.audit([span(0, 0, 2), span(0, 2, 4)]) fails :wrong_contents
}

test "the total has every block under one heading" {
  var ledger = sample()
  expect ledger.total()
    == Tally { recorded: 3, delivered: 0, waiting: 2, overwritten: 0, refused: 1 }
  _ = ledger.enter_contact(clear_contact, [protected])
  ledger.enter_overwrite(routine)
  expect ledger.total()
    == Tally { recorded: 3, delivered: 1, waiting: 0, overwritten: 1, refused: 1 }
}

test "a deadline counts from the contacts so far, even missed and empty ones" {
  var ledger = sample()
  _ = ledger.enter_contact(Contact { ..clear_contact, is_missed: true }, [routine])
  _ = ledger.enter_contact(Contact { ..clear_contact, capacity: 0 }, [])
  for within in [Count(3), Count(4294967295)] {
    ledger.enter_observation(
      Observation { name: "c", area: 0, size: 1, is_protected: false, within },
      1,
    )
  }

  expect ledger.accounts.map(account => account.due) == [none, none, 5, 4294967297]
}

test "an observation gets home with its last block, however often the others are acknowledged" {
  var ledger = Ledger()
  ledger.enter_observation(Observation { name: "a", area: 0, size: 2, is_protected: false }, 2)
  _ = ledger.enter_contact(clear_contact, blocks("0.1 0.1"))
  _ = ledger.enter_contact(clear_contact, blocks("0.1"))
  expect ledger.accounts[0].home_at is none
  _ = ledger.enter_contact(clear_contact, blocks("0.0"))
  expect ledger.accounts[0].home_at == 3
  _ = ledger.enter_contact(clear_contact, blocks("0.0 0.1"))
  expect ledger.accounts[0].home_at == 3
}
