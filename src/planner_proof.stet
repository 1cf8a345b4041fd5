// Why `blocks_to_send` keeps its claims: one look at where the capacity cuts the queue tells which
// observations fit, a queue of spans puts their blocks in order, and its front ranks first.
part of planner

// A span's blocks all rank alike, so this one stands for the rest.
spec fn Candidate.lead(self) -> Block {
  Block { observation: @span.observation, index: @span.first }
}

spec fn Candidate.exact_rank(self) -> ExactRank {
  Rank { is_routine, due, is_damaged, blocks_left, observation } = @rank()
  ExactRank { is_routine, due, is_damaged, blocks_left, observation }
}

spec fn blocks_in(queue: [Candidate]) -> [Block] { blocks_of(queue.map(it => it.span)) }

spec fn is_sorted_by_rank(queue: [Candidate]) -> Bool {
  queue.sorted((a, b) => a.rank() < b.rank())
}

spec fn is_queue_of(waiting: [Block], queue: [Candidate]) -> Bool {
  is_permutation(blocks_in(queue), waiting) and is_sorted_by_rank(queue)
}

// The spans before the cut fit in the contact, and one more wouldn't.
spec fn is_cut_at(queue: [Candidate], capacity: u32, cut: Int) -> Bool {
  order = queue.map(it => it.span)
  0 <= cut <= queue.size
    and blocks_of(order[..cut]).size <= capacity
    and (cut == queue.size or capacity < blocks_of(order[..cut + 1]).size)
}

spec fn supposes_all_fit(ledger: Ledger, waiting: [Block], queue: [Candidate]) -> Bool {
  every it in queue {
    it.exact_rank() == rank_if_it_fits(ledger, waiting, it.lead())
  }
}

spec fn has_final_ranks(
  ledger: Ledger,
  waiting: [Block],
  capacity: u32,
  queue: [Candidate],
) -> Bool {
  every it in queue {
    it.exact_rank() == rank_among(ledger, waiting, capacity, it.lead())
  }
}

spec fn is_in_order(ledger: Ledger, waiting: [Block], capacity: u32, queue: [Block]) -> Bool {
  opaque
  every later in 0..queue.size {
    every earlier in 0..later {
      rank_among(ledger, waiting, capacity, queue[earlier])
        <= rank_among(ledger, waiting, capacity, queue[later])
    }
  }
}

proof fn what_wont_fit_is_behind_the_cut(
  ledger: Ledger,
  waiting: [Block],
  queue: [Candidate],
  capacity: u32,
  cut: Int,
) {
  require is_queue_of(waiting, queue) and supposes_all_fit(ledger, waiting, queue)
  require is_cut_at(queue, capacity, cut)

  claim every it in queue {
    (slots_needed(ledger, waiting, it.exact_rank()) > capacity)
      == (cut < queue.size and queue[cut].rank() <= it.rank())
  } by {
    overflows_from_the_cut(ledger, waiting, queue, capacity, cut, it.exact_rank())
  }
}

// The turns that don't fit are those from the first span that's cut off.
proof fn overflows_from_the_cut(
  ledger: Ledger,
  waiting: [Block],
  queue: [Candidate],
  capacity: u32,
  cut: Int,
  turn: ExactRank,
) {
  spec order = queue.map(it => it.span)

  require is_queue_of(waiting, queue) and supposes_all_fit(ledger, waiting, queue)
  require is_cut_at(queue, capacity, cut)

  claim (slots_needed(ledger, waiting, turn) > capacity)
    == (cut < queue.size and queue[cut].exact_rank() <= turn)

  prove slots_needed(ledger, waiting, turn)
    == blocks_of(order).count(other => rank_if_it_fits(ledger, waiting, other) <= turn)

  if cut < queue.size and queue[cut].exact_rank() <= turn {
    splits_at(order, cut + 1)
    ahead = blocks_of(order[..cut + 1])
    prove every block in ahead { rank_if_it_fits(ledger, waiting, block) <= turn }
    prove ahead.count(other => rank_if_it_fits(ledger, waiting, other) <= turn) == ahead.size
    count_join(
      ahead,
      blocks_of(order[cut + 1..]),
      other => rank_if_it_fits(ledger, waiting, other) <= turn,
    )
    prove slots_needed(ledger, waiting, turn) > capacity
  } else {
    splits_at(order, cut)
    behind = blocks_of(order[cut..])
    prove every block in behind { rank_if_it_fits(ledger, waiting, block) > turn }
    prove behind.count(other => rank_if_it_fits(ledger, waiting, other) <= turn) == 0
    count_join(
      blocks_of(order[..cut]),
      behind,
      other => rank_if_it_fits(ledger, waiting, other) <= turn,
    )
    prove slots_needed(ledger, waiting, turn) <= capacity
  }
}

proof fn blocks_follow_their_spans(
  ledger: Ledger,
  waiting: [Block],
  queue: [Candidate],
  capacity: u32,
) {
  require is_sorted_by_rank(queue) and has_final_ranks(ledger, waiting, capacity, queue)
  claim is_in_order(ledger, waiting, capacity, blocks_of(queue.map(it => it.span)))

  if queue.last() is some(last) {
    rest = queue[..queue.size - 1]
    earlier = blocks_of(rest.map(it => it.span))
    blocks_follow_their_spans(ledger, waiting, rest, capacity)
    prove blocks_of(queue.map(it => it.span)) == earlier + last.span.blocks()
    prove every block in earlier {
      rank_among(ledger, waiting, capacity, block) <= last.exact_rank()
    }

    prove every block in last.span.blocks() {
      rank_among(ledger, waiting, capacity, block) == last.exact_rank()
    }
  }
}

proof fn the_front_ranks_first(ledger: Ledger, waiting: [Block], queue: [Block], capacity: u32) {
  require is_permutation(queue, waiting) and is_in_order(ledger, waiting, capacity, queue)

  spec sent = queue[..min(Int(capacity), queue.size)]
  claim every block in sent {
    sent.count(it => it == block) <= waiting.count(it => it == block)
  }

  claim every at in 1..sent.size {
    rank_among(ledger, waiting, capacity, sent[at - 1])
      <= rank_among(ledger, waiting, capacity, sent[at])
  }

  claim every left in waiting {
    if not sent.has(left) {
      every block in sent {
        rank_among(ledger, waiting, capacity, block) <= rank_among(ledger, waiting, capacity, left)
      }
    }
  }

  claim every left in waiting {
    if ledger.is_protected(left) and not sent.has(left) {
      every block in sent { ledger.is_protected(block) }
    }
  }
}
