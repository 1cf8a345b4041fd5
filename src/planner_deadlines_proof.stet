// Two promises to an observation that's due now: it's sent if there's room, and it's urgent just
// if it fits. The terms and lemmas that they need come after them.
part of planner

// No block misses its last chance if there's room for all that's protected or due now.
pub proof fn deadlines_are_met_given_room(
  ledger: Ledger,
  listed: [Span],
  capacity: u32,
  block: Block,
) {
  spec contents = blocks_of(listed)
  spec waiting = contents.filter(other => is_waiting(ledger, other))

  require contents.all_distinct(other => other)
  require waiting.has(block) and is_due_now(ledger, block)
  require waiting.count(other => is_pressing(ledger, other)) <= capacity

  claim if blocks_to_send(ledger, listed, capacity) returns sent { sent.has(block) }

  if blocks_to_send(ledger, listed, capacity) returns sent and not sent.has(block) {
    a_slot_was_left(ledger, contents, capacity, block, sent)
  }
}

// `rank` counts the slots of every earlier turn, even one that's put off. That comes to the same as
// the rule itself, which counts only the slots that are really taken.
pub proof fn urgent_just_if_it_fits(ledger: Ledger, waiting: [Block], capacity: u32, block: Block) {
  require waiting.has(block) and is_due_now(ledger, block)
  claim (rank_among(ledger, waiting, capacity, block).due != not_urgent)
    == (waiting.count(other => other.observation == block.observation)
      <= slots_left(ledger, waiting, capacity, block))
  decreases slots_needed(ledger, waiting, rank_if_it_fits(ledger, waiting, block))

  turn = rank_if_it_fits(ledger, waiting, block)
  prove slots_needed(ledger, waiting, turn)
    == waiting.count(other => rank_if_it_fits(ledger, waiting, other) < turn)
      + waiting.count(other => other.observation == block.observation)
  if waiting.find_where(
    other => rank_if_it_fits(ledger, waiting, other) < turn
      and rank_among(ledger, waiting, capacity, other) >= turn
  ) is some(at) {
    // One that's no larger didn't fit in at least as many slots.
    earlier = waiting[at]
    urgent_just_if_it_fits(ledger, waiting, capacity, earlier)
    prove slots_left(ledger, waiting, capacity, block)
      <= slots_left(ledger, waiting, capacity, earlier)
  } else {
    prove slots_left(ledger, waiting, capacity, block)
      == capacity - waiting.count(other => rank_if_it_fits(ledger, waiting, other) < turn)
  }
}

spec fn is_due_now(ledger: Ledger, block: Block) -> Bool {
  reachable_due(ledger, block) == ledger.contacts + 1
}

spec fn is_pressing(ledger: Ledger, block: Block) -> Bool {
  ledger.is_protected(block) or is_due_now(ledger, block)
}

// The slots that are left when the turn of the block's observation comes.
spec fn slots_left(ledger: Ledger, waiting: [Block], capacity: u32, block: Block) -> Int {
  turn = rank_if_it_fits(ledger, waiting, block)
  capacity - waiting.count(other => rank_among(ledger, waiting, capacity, other) < turn)
}

proof fn a_slot_was_left(
  ledger: Ledger,
  contents: [Block],
  capacity: u32,
  block: Block,
  sent: [Block],
) {
  spec waiting = contents.filter(other => is_waiting(ledger, other))

  require contents.all_distinct(other => other)
  require waiting.has(block) and is_due_now(ledger, block) and not sent.has(block)
  require waiting.count(other => is_pressing(ledger, other)) <= capacity
  require every other in sent { contents.has(other) and is_waiting(ledger, other) }
  require every other in sent {
    sent.count(it => it == other) <= contents.count(it => it == other)
  }

  require every other in sent {
    rank(ledger, contents, capacity, other) <= rank(ledger, contents, capacity, block)
  }

  claim sent.size < capacity

  prove every other in sent { is_pressing(ledger, other) } by {
    only_the_pressing_go_first(ledger, waiting, capacity, block, other)
  }

  none_is_repeated(sent, contents)
  pigeonhole(sent, other => other, waiting.filter(other => is_pressing(ledger, other)))
}

proof fn none_is_repeated(sent: [Block], contents: [Block]) {
  require contents.all_distinct(block => block)
  require every block in sent {
    sent.count(it => it == block) <= contents.count(it => it == block)
  }

  claim sent.all_distinct(block => block)
}

proof fn only_the_pressing_go_first(
  ledger: Ledger,
  waiting: [Block],
  capacity: u32,
  block: Block,
  other: Block,
) {
  require is_due_now(ledger, block) and waiting.count(it => is_pressing(ledger, it)) <= capacity
  require rank_among(ledger, waiting, capacity, other)
    <= rank_among(ledger, waiting, capacity, block)
  claim is_pressing(ledger, other)

  prove slots_needed(ledger, waiting, rank_if_it_fits(ledger, waiting, block)) <= capacity
}
