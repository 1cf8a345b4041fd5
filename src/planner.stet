// The new version's decisions. They're given only what's on board and what has already happened, so
// they can't see a missed pass or a lost acknowledgment coming.
part planner_proof

import ./ledger { Account, Ledger, State }
import ./mission { Block }

// `due` is an urgent observation's due contact. The others' is `not_urgent`, which sorts after
// those.
data Candidate { block: Block, is_routine: Bool, due: Int, is_damaged: Bool, blocks_left: Size }

const not_urgent = Int.max_value()

type Rank = (Bool, Int, Bool, Int, u32)

fn Candidate.rank(self) -> Rank {
  (@is_routine, @due, @is_damaged, @blocks_left, @block.observation)
}

// Chooses a block for each slot of a contact, from the recorder's `contents`. Protected blocks go
// first, and within each kind the urgent observations, earliest due first. Then whole observations
// go before damaged ones, and those nearest to home before the rest.
pub fn blocks_to_send(ledger: Ledger, contents: [Block], capacity: u32) -> List<Block> {
  claim result.size <= capacity
  claim every block in result { contents.has(block) and is_waiting(ledger, block) }

  // No block is sent twice in a contact, given that the recorder lists it once.
  claim every block in result {
    result.count(it => it == block) <= contents.count(it => it == block)
  }

  // No slot is left empty while a block waits.
  claim every block in contents {
    if is_waiting(ledger, block) and not result.has(block) { result.size == capacity }
  }

  // No routine block is sent while a protected one is left behind.
  claim every left in contents {
    if is_waiting(ledger, left) and ledger.is_protected(left) and not result.has(left) {
      every block in result { ledger.is_protected(block) }
    }
  }

  // Blocks go in order of rank, and none is left behind for one that ranks after it.
  claim every at in 1..result.size {
    rank(ledger, contents, capacity, result[at - 1]) <= rank(ledger, contents, capacity, result[at])
  }

  claim every left in contents {
    if is_waiting(ledger, left) and not result.has(left) {
      every block in result {
        rank(ledger, contents, capacity, block) <= rank(ledger, contents, capacity, left)
      }
    }
  }

  waiting = contents.filter(block => is_waiting(ledger, block))
  queue = queue_for(ledger, waiting, capacity)
  proof the_front_ranks_first(ledger, waiting, queue, capacity)
  queue.first_items(capacity).map(candidate => candidate.block)
}

// Only the first `capacity` candidates are sure to have their final rank.
fn queue_for(ledger: Ledger, waiting: [Block], capacity: u32) -> List<Candidate> {
  claim is_permutation(result.map(it => it.block), waiting)
  claim result.sorted((a, b) => a.rank() < b.rank())
  claim every at, it in result {
    it.rank() <= rank_among(ledger, waiting, capacity, it.block)
      and (at >= capacity or it.rank() == rank_among(ledger, waiting, capacity, it.block))
  }

  var queue = candidates(ledger, waiting)
  prove queue.map(it => it.block) == waiting
  prove every it in queue { it.rank() == rank_if_it_fits(ledger, waiting, it.block) }
  queue.sort_by(it => it.rank())
  prove every it in queue {
    (slots_needed(ledger, waiting, it.rank()) > capacity)
      == (capacity < queue.size and queue[capacity].rank() <= it.rank())
  } by {
    overflows_from_the_cut(ledger, waiting, queue, capacity, it.rank())
  }

  // An observation that's due now isn't urgent unless all of it fits. Each kind's are queued
  // smallest first, so once one is cut off, none behind it would fit in the slots that it gives up.
  // Nor would a routine one get a protected one's slots.
  now = ledger.contacts + 1
  if queue.get(capacity) is some(cut_off) and cut_off.due == now {
    queue = queue.map(it => if it.due == now and it.rank() >= cut_off.rank() {
      Candidate { ..it, due: not_urgent }
    } else {
      it
    })

    queue.sort_by(it => it.rank())
  }

  queue
}

spec fn rank(ledger: Ledger, contents: [Block], capacity: u32, block: Block) -> Rank {
  rank_among(ledger, contents.filter(other => is_waiting(ledger, other)), capacity, block)
}

spec fn rank_among(ledger: Ledger, waiting: [Block], capacity: u32, block: Block) -> Rank {
  turn = rank_if_it_fits(ledger, waiting, block)
  wont_fit = turn.1 == ledger.contacts + 1 and slots_needed(ledger, waiting, turn) > capacity
  if wont_fit { (turn.0, not_urgent, turn.2, turn.3, turn.4) } else { turn }
}

// Counts the blocks of the observation with this turn, and of all whose turn is earlier.
spec fn slots_needed(ledger: Ledger, waiting: [Block], turn: Rank) -> Int {
  waiting.count(other => rank_if_it_fits(ledger, waiting, other) <= turn)
}

spec fn rank_if_it_fits(ledger: Ledger, waiting: [Block], block: Block) -> Rank {
  due = reachable_due(ledger, block) else not_urgent
  blocks_left = waiting.count(other => other.observation == block.observation)
  (
    not ledger.is_protected(block),
    due,
    has_lost_a_block(ledger, block),
    blocks_left,
    block.observation,
  )
}

// The due contact of the block's observation, unless that's past or it can't get home.
spec fn reachable_due(ledger: Ledger, block: Block) -> Int? {
  account = try ledger.accounts.get(block.observation)
  due = try account.due
  if due <= ledger.contacts or has_lost_a_block(ledger, block) { none } else { due }
}

spec fn has_lost_a_block(ledger: Ledger, block: Block) -> Bool {
  ledger.accounts.get(block.observation) is some(account)
    and any state in account.blocks { state.is_lost }
}

fn candidates(ledger: Ledger, waiting: [Block]) -> List<Candidate> {
  claim result.size == waiting.size
  claim every at, candidate in result {
    candidate.block == waiting[at] and candidate.is_routine != ledger.is_protected(waiting[at])
  }

  claim every candidate in result {
    ledger.accounts.get(candidate.block.observation) is some(account)
      and candidate.due == (reachable_due(ledger, candidate.block) else not_urgent)
      and candidate.is_damaged == account.is_damaged
      and candidate.blocks_left
        == waiting.count(other => other.observation == candidate.block.observation)
  }

  var blocks_left = Map<u32, Int>()
  for at, block in waiting {
    invariant every number: u32 {
      (blocks_left.get(number) else 0) == waiting[..at].count(other => other.observation == number)
    }

    blocks_left.increment(block.observation)
  }

  waiting.map(block => Candidate {
    block,
    is_routine: not ledger.is_protected(block),
    due: urgency(ledger.accounts[block.observation], ledger.contacts + 1),
    is_damaged: ledger.accounts[block.observation].is_damaged,
    blocks_left: blocks_left.get(block.observation) else panic("every block was counted"),
  })
}

// This supposes that the observation will fit, if it's due now.
fn urgency(account: Account, now: Int) -> Int {
  if account.due is some(due) and due >= now and not account.is_damaged { due } else { not_urgent }
}

// Every acknowledged block is erased at once, even if the one before it has to be sent again.
pub fn blocks_to_erase(ledger: Ledger, sent: [Block]) -> List<Block> {
  claim every block: Block {
    result.has(block) == (sent.has(block) and ledger.is_delivered(block))
  }

  sent.filter(block => ledger.is_delivered(block))
}

fn is_waiting(ledger: Ledger, block: Block) -> Bool {
  claim result == (ledger.state(block) == State.waiting)

  ledger.state(block) is some(:waiting)
}
