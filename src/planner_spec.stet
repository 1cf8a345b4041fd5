// The order that the planner's claims promise, stated for each block, and apart from the code.
part of planner

// The claims' own Rank, whose numbers have no limit.
spec data ExactRank {
  is_routine: Bool,
  due: Int,
  is_damaged: Bool,
  blocks_left: Int,
  observation: u32,
}

ExactRank is Ordered

spec fn rank(ledger: Ledger, contents: [Block], capacity: u32, block: Block) -> ExactRank {
  rank_among(ledger, contents.filter(other => is_waiting(ledger, other)), capacity, block)
}

spec fn rank_among(ledger: Ledger, waiting: [Block], capacity: u32, block: Block) -> ExactRank {
  turn = rank_if_it_fits(ledger, waiting, block)
  wont_fit = turn.due == ledger.contacts + 1 and slots_needed(ledger, waiting, turn) > capacity
  if wont_fit { ExactRank { ..turn, due: not_urgent } } else { turn }
}

// Counts the blocks of the observation with this turn, and of all whose turn is earlier.
spec fn slots_needed(ledger: Ledger, waiting: [Block], turn: ExactRank) -> Int {
  waiting.count(other => rank_if_it_fits(ledger, waiting, other) <= turn)
}

spec fn rank_if_it_fits(ledger: Ledger, waiting: [Block], block: Block) -> ExactRank {
  ExactRank {
    is_routine: not ledger.is_protected(block),
    due: reachable_due(ledger, block) else not_urgent,
    is_damaged: has_lost_a_block(ledger, block),
    blocks_left: waiting.count(other => other.observation == block.observation),
    observation: block.observation,
  }
}

// The due contact of the block's observation, unless that's past or it can't get home.
spec fn reachable_due(ledger: Ledger, block: Block) -> Int? {
  account = try ledger.accounts.get(block.observation)
  due = try account.due
  if due <= ledger.contacts or has_lost_a_block(ledger, block) { none } else { due }
}

spec fn has_lost_a_block(ledger: Ledger, block: Block) -> Bool {
  ledger.accounts.get(block.observation) is some(account)
    and any state in account.blocks { state.is_lost }
}
