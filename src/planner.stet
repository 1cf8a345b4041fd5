// The new version's decisions. They're given only what's on board and what has already happened, so
// they can't see a missed pass or a lost acknowledgment coming.
import ./ledger { Ledger, State }
import ./mission { Block }

data Candidate { block: Block, is_routine: Bool, is_damaged: Bool, blocks_left: Size }

// Chooses a block for each slot of a contact, from the recorder's `contents`. Protected blocks go
// first. Then whole observations go before damaged ones, and those nearest to home before the rest.
pub fn blocks_to_send(ledger: Ledger, contents: [Block], capacity: u32) -> List<Block> {
  claim result.size <= capacity
  claim every block in result { contents.has(block) and is_waiting(ledger, block) }

  // No block is sent twice in a contact, given that the recorder lists it once.
  claim every block in result {
    result.count(it => it == block) <= contents.count(it => it == block)
  }

  // No slot is left empty while a block waits.
  claim every block in contents {
    if is_waiting(ledger, block) and not result.has(block) { result.size == capacity }
  }

  // No routine block is sent while a protected one is left behind.
  claim every left in contents {
    if is_waiting(ledger, left) and ledger.is_protected(left) and not result.has(left) {
      every block in result { ledger.is_protected(block) }
    }
  }

  // Blocks go in order of rank, and none is left behind for one that ranks after it.
  claim every at in 1..result.size {
    rank(ledger, contents, result[at - 1]) <= rank(ledger, contents, result[at])
  }

  claim every left in contents {
    if is_waiting(ledger, left) and not result.has(left) {
      every block in result {
        rank(ledger, contents, block) <= rank(ledger, contents, left)
      }
    }
  }

  waiting = contents.filter(block => is_waiting(ledger, block))
  var queue = candidates(ledger, waiting)
  prove queue.map(candidate => candidate.block) == waiting
  prove every it in queue {
    rank(ledger, contents, it.block)
      == (it.is_routine, it.is_damaged, Int(it.blocks_left), it.block.observation)
  }

  queue.sort_by(it => (it.is_routine, it.is_damaged, it.blocks_left, it.block.observation))
  queue.first_items(capacity).map(candidate => candidate.block)
}

spec fn rank(ledger: Ledger, contents: [Block], block: Block) -> (Bool, Bool, Int, u32) {
  has_lost_a_block = ledger.accounts.get(block.observation) is some(account)
    and any state in account.blocks { state.is_lost }
  blocks_left = contents
    .filter(other => is_waiting(ledger, other))
    .count(other => other.observation == block.observation)

  (not ledger.is_protected(block), has_lost_a_block, blocks_left, block.observation)
}

fn candidates(ledger: Ledger, waiting: [Block]) -> List<Candidate> {
  claim result.size == waiting.size
  claim every at, candidate in result {
    candidate.block == waiting[at] and candidate.is_routine != ledger.is_protected(waiting[at])
  }

  claim every candidate in result {
    ledger.accounts.get(candidate.block.observation) is some(account)
      and candidate.is_damaged == account.is_damaged
      and candidate.blocks_left
        == waiting.count(other => other.observation == candidate.block.observation)
  }

  var blocks_left = Map<u32, Int>()
  for at, block in waiting {
    invariant every number: u32 {
      (blocks_left.get(number) else 0) == waiting[..at].count(other => other.observation == number)
    }

    blocks_left.increment(block.observation)
  }

  waiting.map(block => Candidate {
    block,
    is_routine: not ledger.is_protected(block),
    is_damaged: ledger.accounts[block.observation].is_damaged,
    blocks_left: blocks_left.get(block.observation) else panic("every block was counted"),
  })
}

// Every acknowledged block is erased at once, even if the one before it has to be sent again.
pub fn blocks_to_erase(ledger: Ledger, sent: [Block]) -> List<Block> {
  claim every block: Block {
    result.has(block) == (sent.has(block) and ledger.is_delivered(block))
  }

  sent.filter(block => ledger.is_delivered(block))
}

fn is_waiting(ledger: Ledger, block: Block) -> Bool {
  claim result == (ledger.state(block) == State.waiting)

  ledger.state(block) is some(:waiting)
}
