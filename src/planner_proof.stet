// Why one look at where the capacity cuts the queue is enough to tell which observations fit.
part of planner

// A span's blocks all rank alike, so this one stands for the rest.
spec fn Candidate.lead(self) -> Block {
  Block { observation: @span.observation, index: @span.first }
}

spec fn Candidate.exact_rank(self) -> ExactRank {
  Rank { is_routine, due, is_damaged, blocks_left, observation } = @rank()
  ExactRank { is_routine, due, is_damaged, blocks_left, observation }
}

spec fn blocks_in(queue: [Candidate]) -> [Block] { blocks_of(queue.map(it => it.span)) }

spec fn is_sorted_by_rank(queue: [Candidate]) -> Bool {
  queue.sorted((a, b) => a.rank() < b.rank())
}

spec fn is_queue_of(waiting: [Block], queue: [Candidate]) -> Bool {
  is_permutation(blocks_in(queue), waiting) and is_sorted_by_rank(queue)
}

// The spans before the cut fit in the contact, and one more wouldn't.
spec fn is_cut_at(queue: [Candidate], capacity: u32, cut: Int) -> Bool {
  order = queue.map(it => it.span)
  0 <= cut <= queue.size
    and blocks_of(order[..cut]).size <= capacity
    and (cut == queue.size or capacity < blocks_of(order[..cut + 1]).size)
}

spec fn supposes_all_fit(ledger: Ledger, waiting: [Block], queue: [Candidate]) -> Bool {
  every it in queue {
    it.exact_rank() == rank_if_it_fits(ledger, waiting, it.lead())
  }
}

spec fn has_final_ranks(
  ledger: Ledger,
  waiting: [Block],
  capacity: u32,
  queue: [Candidate],
) -> Bool {
  every it in queue {
    it.exact_rank() == rank_among(ledger, waiting, capacity, it.lead())
  }
}

spec fn is_in_order(ledger: Ledger, waiting: [Block], capacity: u32, queue: [Block]) -> Bool {
  opaque
  every later in 0..queue.size {
    every earlier in 0..later {
      rank_among(ledger, waiting, capacity, queue[earlier])
        <= rank_among(ledger, waiting, capacity, queue[later])
    }
  }
}

proof fn what_wont_fit_is_behind_the_cut(
  ledger: Ledger,
  waiting: [Block],
  queue: [Candidate],
  capacity: u32,
  cut: Int,
) {
  require is_queue_of(waiting, queue) and supposes_all_fit(ledger, waiting, queue)
  require is_cut_at(queue, capacity, cut)

  claim every it in queue {
    (slots_needed(ledger, waiting, it.exact_rank()) > capacity)
      == (cut < queue.size and queue[cut].rank() <= it.rank())
  } by {
    overflows_from_the_cut(ledger, waiting, queue, capacity, cut, it.exact_rank())
  }
}

// The turns that don't fit are those from the first span that's cut off.
proof fn overflows_from_the_cut(
  ledger: Ledger,
  waiting: [Block],
  queue: [Candidate],
  capacity: u32,
  cut: Int,
  turn: ExactRank,
) {
  spec order = queue.map(it => it.span)

  require is_queue_of(waiting, queue) and supposes_all_fit(ledger, waiting, queue)
  require is_cut_at(queue, capacity, cut)

  claim (slots_needed(ledger, waiting, turn) > capacity)
    == (cut < queue.size and queue[cut].exact_rank() <= turn)

  prove slots_needed(ledger, waiting, turn)
    == blocks_of(order).count(other => rank_if_it_fits(ledger, waiting, other) <= turn)

  if cut < queue.size and queue[cut].exact_rank() <= turn {
    splits_at(order, cut + 1)
    ahead = blocks_of(order[..cut + 1])
    prove every block in ahead { rank_if_it_fits(ledger, waiting, block) <= turn }
    prove ahead.count(other => rank_if_it_fits(ledger, waiting, other) <= turn) == ahead.size
    count_join(
      ahead,
      blocks_of(order[cut + 1..]),
      other => rank_if_it_fits(ledger, waiting, other) <= turn,
    )
    prove slots_needed(ledger, waiting, turn) > capacity
  } else {
    splits_at(order, cut)
    behind = blocks_of(order[cut..])
    prove every block in behind { rank_if_it_fits(ledger, waiting, block) > turn }
    prove behind.count(other => rank_if_it_fits(ledger, waiting, other) <= turn) == 0
    count_join(
      blocks_of(order[..cut]),
      behind,
      other => rank_if_it_fits(ledger, waiting, other) <= turn,
    )
    prove slots_needed(ledger, waiting, turn) <= capacity
  }
}

proof fn blocks_follow_their_spans(
  ledger: Ledger,
  waiting: [Block],
  queue: [Candidate],
  capacity: u32,
) {
  require is_sorted_by_rank(queue) and has_final_ranks(ledger, waiting, capacity, queue)
  claim is_in_order(ledger, waiting, capacity, blocks_of(queue.map(it => it.span)))

  if queue.last() is some(last) {
    rest = queue[..queue.size - 1]
    earlier = blocks_of(rest.map(it => it.span))
    blocks_follow_their_spans(ledger, waiting, rest, capacity)
    prove blocks_of(queue.map(it => it.span)) == earlier + last.span.blocks()
    prove every block in earlier {
      rank_among(ledger, waiting, capacity, block) <= last.exact_rank()
    }

    prove every block in last.span.blocks() {
      rank_among(ledger, waiting, capacity, block) == last.exact_rank()
    }
  }
}

proof fn the_front_ranks_first(ledger: Ledger, waiting: [Block], queue: [Block], capacity: u32) {
  require is_permutation(queue, waiting) and is_in_order(ledger, waiting, capacity, queue)

  spec sent = queue[..min(Int(capacity), queue.size)]
  claim every block in sent {
    sent.count(it => it == block) <= waiting.count(it => it == block)
  }

  claim every at in 1..sent.size {
    rank_among(ledger, waiting, capacity, sent[at - 1])
      <= rank_among(ledger, waiting, capacity, sent[at])
  }

  claim every left in waiting {
    if not sent.has(left) {
      every block in sent {
        rank_among(ledger, waiting, capacity, block) <= rank_among(ledger, waiting, capacity, left)
      }
    }
  }

  claim every left in waiting {
    if ledger.is_protected(left) and not sent.has(left) {
      every block in sent { ledger.is_protected(block) }
    }
  }
}

// No block misses its last chance if there's room for all that's protected or due now.
pub proof fn deadlines_are_met_given_room(
  ledger: Ledger,
  listed: [Span],
  capacity: u32,
  block: Block,
) {
  spec contents = blocks_of(listed)
  spec waiting = contents.filter(other => is_waiting(ledger, other))

  require contents.all_distinct(other => other)
  require waiting.has(block) and is_due_now(ledger, block)
  require waiting.count(other => is_pressing(ledger, other)) <= capacity

  claim if blocks_to_send(ledger, listed, capacity) returns sent { sent.has(block) }

  if blocks_to_send(ledger, listed, capacity) returns sent and not sent.has(block) {
    a_slot_was_left(ledger, contents, capacity, block, sent)
  }
}

proof fn a_slot_was_left(
  ledger: Ledger,
  contents: [Block],
  capacity: u32,
  block: Block,
  sent: [Block],
) {
  spec waiting = contents.filter(other => is_waiting(ledger, other))

  require contents.all_distinct(other => other)
  require waiting.has(block) and is_due_now(ledger, block) and not sent.has(block)
  require waiting.count(other => is_pressing(ledger, other)) <= capacity
  require every other in sent { contents.has(other) and is_waiting(ledger, other) }
  require every other in sent {
    sent.count(it => it == other) <= contents.count(it => it == other)
  }

  require every other in sent {
    rank(ledger, contents, capacity, other) <= rank(ledger, contents, capacity, block)
  }

  claim sent.size < capacity

  prove every other in sent { is_pressing(ledger, other) } by {
    only_the_pressing_go_first(ledger, waiting, capacity, block, other)
  }

  none_is_repeated(sent, contents)
  pigeonhole(sent, other => other, waiting.filter(other => is_pressing(ledger, other)))
}

proof fn none_is_repeated(sent: [Block], contents: [Block]) {
  require contents.all_distinct(block => block)
  require every block in sent {
    sent.count(it => it == block) <= contents.count(it => it == block)
  }

  claim sent.all_distinct(block => block)
}

proof fn only_the_pressing_go_first(
  ledger: Ledger,
  waiting: [Block],
  capacity: u32,
  block: Block,
  other: Block,
) {
  require is_due_now(ledger, block) and waiting.count(it => is_pressing(ledger, it)) <= capacity
  require rank_among(ledger, waiting, capacity, other)
    <= rank_among(ledger, waiting, capacity, block)
  claim is_pressing(ledger, other)

  prove slots_needed(ledger, waiting, rank_if_it_fits(ledger, waiting, block)) <= capacity
}

spec fn is_due_now(ledger: Ledger, block: Block) -> Bool {
  reachable_due(ledger, block) == ledger.contacts + 1
}

spec fn is_pressing(ledger: Ledger, block: Block) -> Bool {
  ledger.is_protected(block) or is_due_now(ledger, block)
}

// `rank` counts the slots of every earlier turn, even one that's put off. That comes to the same as
// the rule itself, which counts only the slots that are really taken.
pub proof fn urgent_just_if_it_fits(ledger: Ledger, waiting: [Block], capacity: u32, block: Block) {
  require waiting.has(block) and is_due_now(ledger, block)
  claim (rank_among(ledger, waiting, capacity, block).due != not_urgent)
    == (waiting.count(other => other.observation == block.observation)
      <= slots_left(ledger, waiting, capacity, block))
  decreases slots_needed(ledger, waiting, rank_if_it_fits(ledger, waiting, block))

  turn = rank_if_it_fits(ledger, waiting, block)
  prove slots_needed(ledger, waiting, turn)
    == waiting.count(other => rank_if_it_fits(ledger, waiting, other) < turn)
      + waiting.count(other => other.observation == block.observation)
  if waiting.find_where(
    other => rank_if_it_fits(ledger, waiting, other) < turn
      and rank_among(ledger, waiting, capacity, other) >= turn
  ) is some(at) {
    // One that's no larger didn't fit in at least as many slots.
    earlier = waiting[at]
    urgent_just_if_it_fits(ledger, waiting, capacity, earlier)
    prove slots_left(ledger, waiting, capacity, block)
      <= slots_left(ledger, waiting, capacity, earlier)
  } else {
    prove slots_left(ledger, waiting, capacity, block)
      == capacity - waiting.count(other => rank_if_it_fits(ledger, waiting, other) < turn)
  }
}

// The slots that are left when the turn of the block's observation comes.
spec fn slots_left(ledger: Ledger, waiting: [Block], capacity: u32, block: Block) -> Int {
  turn = rank_if_it_fits(ledger, waiting, block)
  capacity - waiting.count(other => rank_among(ledger, waiting, capacity, other) < turn)
}
