// Why one look at where the capacity cuts the queue is enough to tell which observations fit.
part of planner

// The turns that don't fit are those from the first block that's cut off.
proof fn overflows_from_the_cut(
  ledger: Ledger,
  waiting: [Block],
  queue: [Candidate],
  capacity: u32,
  turn: Rank,
) {
  require is_permutation(queue.map(it => it.block), waiting)
  require queue.sorted((a, b) => a.rank() < b.rank())
  require every it in queue { it.rank() == rank_if_it_fits(ledger, waiting, it.block) }
  claim (slots_needed(ledger, waiting, turn) > capacity)
    == (capacity < queue.size and queue[capacity].rank() <= turn)

  prove slots_needed(ledger, waiting, turn)
    == queue.map(it => it.block).count(other => rank_if_it_fits(ledger, waiting, other) <= turn)
  prove slots_needed(ledger, waiting, turn) == queue.count(it => it.rank() <= turn)

  if capacity < queue.size {
    if queue[capacity].rank() <= turn {
      prove queue[..capacity + 1].count(it => it.rank() <= turn) == capacity + 1
    } else {
      prove queue[capacity..].count(it => it.rank() <= turn) == 0
    }
  }
}

// Putting off an observation behind the cut would only move it further back.
proof fn the_front_ranks_first(
  ledger: Ledger,
  waiting: [Block],
  queue: [Candidate],
  capacity: u32,
) {
  require is_permutation(queue.map(it => it.block), waiting)
  require queue.sorted((a, b) => a.rank() < b.rank())
  require every at, it in queue {
    it.rank() <= rank_among(ledger, waiting, capacity, it.block)
      and (at >= capacity or it.rank() == rank_among(ledger, waiting, capacity, it.block))
  }

  spec sent = queue[..min(Int(capacity), queue.size)].map(it => it.block)
  claim every block in sent {
    sent.count(it => it == block) <= waiting.count(it => it == block)
  }

  claim every left in waiting {
    if not sent.has(left) {
      every block in sent {
        rank_among(ledger, waiting, capacity, block) <= rank_among(ledger, waiting, capacity, left)
      }
    }
  }

  prove every block in waiting { queue.map(it => it.block).has(block) }
}
