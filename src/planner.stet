// The new version's decisions. They're given only what's on board and what has already happened, so
// they can't see a missed pass or a lost acknowledgment coming.
part planner_spec, planner_proof, planner_deadlines_proof

import ./ledger { Account, Ledger, State }
import ./mission { Block }
import ./spans { Span, blocks_of, front, pack, reordering_keeps_blocks, splits_at, unpack }

// An observation's place in the queue. Ranks are compared field by field, and the lowest goes
// first.
data Rank {
  is_routine: Bool,
  due: Int,  // Its due contact if it's urgent, or else `not_urgent`.
  is_damaged: Bool,
  blocks_left: Int,
  observation: u32,
}

Rank is Ordered

const not_urgent = Int.max_value()

// A span and its rank. Every contact sorts these, and holding a whole Rank would slow that down.
data Candidate { span: Span, is_routine: Bool, due: Int, is_damaged: Bool, blocks_left: Size }

fn Candidate.rank(self) -> Rank {
  Rank {
    is_routine: @is_routine,
    due: @due,
    is_damaged: @is_damaged,
    blocks_left: @blocks_left,
    observation: @span.observation,
  }
}

// Chooses a block for each slot of a contact, from what the recorder has `listed`. Protected blocks
// go first, and within each kind the urgent observations, earliest due first. Then whole
// observations go before damaged ones, those nearest to home before the rest, and older ones first.
//
// An observation with a deadline is urgent unless it's damaged or past due. But one that's due now
// is urgent only if all its waiting blocks fit in the slots that are left when its turn comes.
pub fn blocks_to_send(ledger: Ledger, listed: [Span], capacity: u32) -> List<Block> {
  spec contents = blocks_of(listed)

  claim result.size <= capacity
  claim every block in result { contents.has(block) and is_waiting(ledger, block) }

  // No block is sent twice in a contact, given that the recorder lists it once.
  claim every block in result {
    result.count(it => it == block) <= contents.count(it => it == block)
  }

  // No slot is left empty while a block waits.
  claim every block in contents {
    if is_waiting(ledger, block) and not result.has(block) { result.size == capacity }
  }

  // No routine block is sent while a protected one is left behind.
  claim every left in contents {
    if is_waiting(ledger, left) and ledger.is_protected(left) and not result.has(left) {
      every block in result { ledger.is_protected(block) }
    }
  }

  // Blocks go in order of rank, and none is left behind for one that ranks after it.
  claim every at in 1..result.size {
    rank(ledger, contents, capacity, result[at - 1]) <= rank(ledger, contents, capacity, result[at])
  }

  claim every left in contents {
    if is_waiting(ledger, left) and not result.has(left) {
      every block in result {
        rank(ledger, contents, capacity, block) <= rank(ledger, contents, capacity, left)
      }
    }
  }

  waiting = waiting_among(ledger, listed)
  queue = queue_for(ledger, waiting, capacity)
  proof the_front_ranks_first(ledger, blocks_of(waiting), blocks_of(queue), capacity)
  unpack(front(queue, capacity))
}

fn waiting_among(ledger: Ledger, listed: [Span]) -> List<Span> {
  claim blocks_of(result) == blocks_of(listed).filter(block => is_waiting(ledger, block))

  // In a run they all are, since the new version erases each block as soon as it's delivered.
  if ledger.are_waiting(listed) { return listed }
  pack(unpack(listed).filter(block => is_waiting(ledger, block)))
}

// Puts the spans in the order that they'd be sent.
fn queue_for(ledger: Ledger, waiting: [Span], capacity: u32) -> List<Span> {
  spec blocks = blocks_of(waiting)

  claim is_permutation(blocks_of(result), blocks)
  claim is_in_order(ledger, blocks, capacity, blocks_of(result))

  hopeful = sorted_by_rank(candidates(ledger, waiting))
  queue = put_off_what_wont_fit(ledger, waiting, hopeful, capacity)
  proof blocks_follow_their_spans(ledger, blocks, queue, capacity)
  queue.map(it => it.span)
}

// Ranks each span, supposing that every observation which is due now will fit.
fn candidates(ledger: Ledger, waiting: [Span]) -> List<Candidate> {
  claim result.map(it => it.span) == waiting
  claim supposes_all_fit(ledger, blocks_of(waiting), result)

  var blocks_left = Map<u32, Int>()
  for at, span in waiting {
    invariant every number: u32 {
      (blocks_left.get(number) else 0)
        == blocks_of(waiting[..at]).count(other => other.observation == number)
    }

    blocks_left.get_or_insert(span.observation, 0) += span.size()
  }

  waiting.map(span => {
    account = ledger.accounts[span.observation]
    Candidate {
      span,
      is_routine: not account.is_protected,
      due: urgency(account, ledger.contacts + 1),
      is_damaged: account.is_damaged,
      blocks_left: blocks_left.get(span.observation) else panic("every span was counted"),
    }
  })
}

fn urgency(account: Account, now: Int) -> Int {
  if account.due is some(due) and due >= now and not account.is_damaged { due } else { not_urgent }
}

fn sorted_by_rank(take queue: List<Candidate>) -> List<Candidate> {
  claim is_permutation(result, old queue) and is_sorted_by_rank(result)
  claim is_permutation(blocks_in(result), blocks_in(old queue))

  queue.sort_by(it => it.rank())
  proof reordering_keeps_blocks((old queue).map(it => it.span), queue.map(it => it.span))
  queue
}

// An observation that's due now isn't urgent unless all of it fits. Each kind's are queued smallest
// first, so once one is cut off, none behind it would fit in the slots that it gives up. Nor would
// a routine one get a protected one's slots. So one look at the cut finds them all.
fn put_off_what_wont_fit(
  ledger: Ledger,
  waiting: [Span],
  take queue: List<Candidate>,
  capacity: u32,
) -> List<Candidate> {
  spec blocks = blocks_of(waiting)

  proved require is_queue_of(blocks, queue) and supposes_all_fit(ledger, blocks, queue)
  claim is_queue_of(blocks, result) and has_final_ranks(ledger, blocks, capacity, result)

  now = ledger.contacts + 1
  cut = first_cut_off(queue, capacity)
  proof what_wont_fit_is_behind_the_cut(ledger, blocks, queue, capacity, cut)
  if not queue[cut..].any(it => it.due == now) { return queue }

  cut_off = queue[cut].rank()
  reranked = queue.map(it => if it.due == now and it.rank() >= cut_off { it.put_off() } else { it })
  prove has_final_ranks(ledger, blocks, capacity, reranked)
  prove reranked.map(it => it.span) == queue.map(it => it.span)
  sorted_by_rank(reranked)
}

// Finds the first span that doesn't get all its slots. Returns the queue's size if there's none.
fn first_cut_off(queue: [Candidate], capacity: u32) -> Size {
  claim is_cut_at(queue, capacity, result)

  var slots_left: Int = capacity
  for at, it in queue {
    invariant slots_left >= 0
      and blocks_of(queue.map(other => other.span)[..at]).size + slots_left == capacity

    if it.span.size() > slots_left { return at }
    slots_left -= it.span.size()
  }

  queue.size
}

fn Candidate.put_off(self) -> Candidate { Candidate { ..self, due: not_urgent } }

// Every acknowledged block is erased at once, even if the one before it has to be sent again.
pub fn blocks_to_erase(ledger: Ledger, sent: [Block]) -> List<Block> {
  claim every block: Block {
    result.has(block) == (sent.has(block) and ledger.is_delivered(block))
  }

  sent.filter(block => ledger.is_delivered(block))
}

fn is_waiting(ledger: Ledger, block: Block) -> Bool {
  claim result == (ledger.state(block) == State.waiting)

  ledger.state(block) is some(:waiting)
}
