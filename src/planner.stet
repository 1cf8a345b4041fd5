// The new version's decisions. They're given only what's on board and what has already happened, so
// they can't see a missed pass or a lost acknowledgment coming.
part planner_proof

import ./ledger { Account, Ledger, State }
import ./mission { Block }
import ./spans { Span, blocks_of, front, locate, pack, reordering_keeps_blocks, splits_at, unpack }

// An observation's place in the queue. Ranks are compared field by field, and the lowest goes
// first.
data Rank {
  is_routine: Bool,
  due: Int,  // Its due contact if it's urgent, or else `not_urgent`.
  is_damaged: Bool,
  blocks_left: Int,
  observation: u32,
}

Rank is Ordered

const not_urgent = Int.max_value()

data Candidate { span: Span, rank: Rank }

// Chooses a block for each slot of a contact, from what the recorder has `listed`. Protected blocks
// go first, and within each kind the urgent observations, earliest due first. Then whole
// observations go before damaged ones, and those nearest to home before the rest.
pub fn blocks_to_send(ledger: Ledger, listed: [Span], capacity: u32) -> List<Block> {
  spec contents = blocks_of(listed)

  claim result.size <= capacity
  claim every block in result { contents.has(block) and is_waiting(ledger, block) }

  // No block is sent twice in a contact, given that the recorder lists it once.
  claim every block in result {
    result.count(it => it == block) <= contents.count(it => it == block)
  }

  // No slot is left empty while a block waits.
  claim every block in contents {
    if is_waiting(ledger, block) and not result.has(block) { result.size == capacity }
  }

  // No routine block is sent while a protected one is left behind.
  claim every left in contents {
    if is_waiting(ledger, left) and ledger.is_protected(left) and not result.has(left) {
      every block in result { ledger.is_protected(block) }
    }
  }

  // Blocks go in order of rank, and none is left behind for one that ranks after it.
  claim every at in 1..result.size {
    rank(ledger, contents, capacity, result[at - 1]) <= rank(ledger, contents, capacity, result[at])
  }

  claim every left in contents {
    if is_waiting(ledger, left) and not result.has(left) {
      every block in result {
        rank(ledger, contents, capacity, block) <= rank(ledger, contents, capacity, left)
      }
    }
  }

  waiting = waiting_among(ledger, listed)
  queue = queue_for(ledger, waiting, capacity)
  proof the_front_ranks_first(ledger, blocks_of(waiting), blocks_of(queue), capacity)
  unpack(front(queue, capacity))
}

fn waiting_among(ledger: Ledger, listed: [Span]) -> List<Span> {
  claim blocks_of(result) == blocks_of(listed).filter(block => is_waiting(ledger, block))

  // In a run they all are, since the new version erases each block as soon as it's delivered.
  if ledger.are_waiting(listed) { return listed }
  pack(unpack(listed).filter(block => is_waiting(ledger, block)))
}

// Puts the spans in the order that they'd be sent.
fn queue_for(ledger: Ledger, waiting: [Span], capacity: u32) -> List<Span> {
  spec blocks = blocks_of(waiting)

  claim is_permutation(blocks_of(result), blocks)
  claim is_in_order(ledger, blocks, capacity, blocks_of(result))

  var queue = candidates(ledger, waiting)
  queue.sort_by(it => it.rank)
  prove supposes_all_fit(ledger, blocks, queue)
  var order = queue.map(it => it.span)
  cut = locate(order, capacity).map(place => place.0) else queue.size
  proof reordering_keeps_blocks(waiting, order)
  prove every it in queue {
    (slots_needed(ledger, blocks, it.exact_rank()) > capacity)
      == (cut < queue.size and queue[cut].rank <= it.rank)
  } by {
    overflows_from_the_cut(ledger, blocks, queue, capacity, cut, it.exact_rank())
  }

  // An observation that's due now isn't urgent unless all of it fits. Each kind's are queued
  // smallest first, so once one is cut off, none behind it would fit in the slots that it gives up.
  // Nor would a routine one get a protected one's slots.
  now = ledger.contacts + 1
  if queue[cut..].any(it => it.rank.due == now) {
    cut_off = queue[cut].rank
    queue = queue.map(it => if it.rank.due == now and it.rank >= cut_off {
      Candidate { ..it, rank: Rank { ..it.rank, due: not_urgent } }
    } else {
      it
    })

    prove has_final_ranks(ledger, blocks, capacity, queue)
    prove queue.map(it => it.span) == order
    queue.sort_by(it => it.rank)
    order = queue.map(it => it.span)
    proof reordering_keeps_blocks(waiting, order)
  }

  proof blocks_follow_their_spans(ledger, blocks, queue, capacity)
  order
}

// The claims' own Rank, whose numbers have no limit.
spec data ExactRank {
  is_routine: Bool,
  due: Int,
  is_damaged: Bool,
  blocks_left: Int,
  observation: u32,
}

ExactRank is Ordered

spec fn rank(ledger: Ledger, contents: [Block], capacity: u32, block: Block) -> ExactRank {
  rank_among(ledger, contents.filter(other => is_waiting(ledger, other)), capacity, block)
}

spec fn rank_among(ledger: Ledger, waiting: [Block], capacity: u32, block: Block) -> ExactRank {
  turn = rank_if_it_fits(ledger, waiting, block)
  wont_fit = turn.due == ledger.contacts + 1 and slots_needed(ledger, waiting, turn) > capacity
  if wont_fit { ExactRank { ..turn, due: not_urgent } } else { turn }
}

// Counts the blocks of the observation with this turn, and of all whose turn is earlier.
spec fn slots_needed(ledger: Ledger, waiting: [Block], turn: ExactRank) -> Int {
  waiting.count(other => rank_if_it_fits(ledger, waiting, other) <= turn)
}

spec fn rank_if_it_fits(ledger: Ledger, waiting: [Block], block: Block) -> ExactRank {
  ExactRank {
    is_routine: not ledger.is_protected(block),
    due: reachable_due(ledger, block) else not_urgent,
    is_damaged: has_lost_a_block(ledger, block),
    blocks_left: waiting.count(other => other.observation == block.observation),
    observation: block.observation,
  }
}

// The due contact of the block's observation, unless that's past or it can't get home.
spec fn reachable_due(ledger: Ledger, block: Block) -> Int? {
  account = try ledger.accounts.get(block.observation)
  due = try account.due
  if due <= ledger.contacts or has_lost_a_block(ledger, block) { none } else { due }
}

spec fn has_lost_a_block(ledger: Ledger, block: Block) -> Bool {
  ledger.accounts.get(block.observation) is some(account)
    and any state in account.blocks { state.is_lost }
}

fn candidates(ledger: Ledger, waiting: [Span]) -> List<Candidate> {
  claim result.map(it => it.span) == waiting
  claim supposes_all_fit(ledger, blocks_of(waiting), result)

  var blocks_left = Map<u32, Int>()
  for at, span in waiting {
    invariant every number: u32 {
      (blocks_left.get(number) else 0)
        == blocks_of(waiting[..at]).count(other => other.observation == number)
    }

    blocks_left.get_or_insert(span.observation, 0) += span.size()
  }

  waiting.map(span => {
    account = ledger.accounts[span.observation]
    rank = Rank {
      is_routine: not account.is_protected,
      due: urgency(account, ledger.contacts + 1),
      is_damaged: account.is_damaged,
      blocks_left: blocks_left.get(span.observation) else panic("every span was counted"),
      observation: span.observation,
    }

    Candidate { span, rank }
  })
}

// This supposes that the observation will fit, if it's due now.
fn urgency(account: Account, now: Int) -> Int {
  if account.due is some(due) and due >= now and not account.is_damaged { due } else { not_urgent }
}

// Every acknowledged block is erased at once, even if the one before it has to be sent again.
pub fn blocks_to_erase(ledger: Ledger, sent: [Block]) -> List<Block> {
  claim every block: Block {
    result.has(block) == (sent.has(block) and ledger.is_delivered(block))
  }

  sent.filter(block => ledger.is_delivered(block))
}

fn is_waiting(ledger: Ledger, block: Block) -> Bool {
  claim result == (ledger.state(block) == State.waiting)

  ledger.state(block) is some(:waiting)
}
