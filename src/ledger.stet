// The ground's account of every recorded block. Each version has its own. Whatever the recorder
// reports is entered here, and an entry that would break a rule is refused.
part audit_proof

import ./mission { Block, Contact, Count, Observation }
import ./spans { Span, blocks_of, unpack }

// A block that's `acknowledged` still takes up room, and one that's `erased` no longer does.
pub table State | is_aboard: Bool | is_delivered: Bool | is_lost: Bool {
  waiting       | true            | false              | false
  acknowledged  | true            | true               | false
  erased        | false           | true               | false
  overwritten   | false           | false              | true
  refused       | false           | false              | true
}

// The claims below read those columns as the code does, so this says what each one has to mean.
claim every state: State {
  state.is_aboard == (state is :waiting | :acknowledged)
    and state.is_delivered == (state is :acknowledged | :erased)
    and state.is_lost == (state is :overwritten | :refused)
}

pub table Violation   | message: Str {
  stored_too_many     | "it stored more blocks than it was given"
  not_aboard          | "it used a block that wasn't on board"
  overwrote_protected | "it overwrote a protected block before delivery"
  erased_undelivered  | "it erased a block before delivery"
  over_capacity       | "it sent more than a contact's capacity"
  wrong_contents      | "it doesn't hold the blocks that it should"
}

pub data Account {
  is_protected: Bool,
  is_damaged: Bool,  // It has lost a block, so it can never get home.
  due: Size?,        // The contact that it's due at, if it has a deadline.
  home_at: Size?,    // The first contact by whose end every block had been acknowledged.
  undelivered: Int,
  blocks: List<State>,
}

// There's an account for each observation, in order. Contacts are numbered from 1, and `contacts`
// counts those that have happened.
pub type Ledger {
  pub readonly accounts: List<Account> = [],
  pub readonly contacts: Size = 0,
  blocks_aboard: Int = 0,
}
  // This count spares each audit from reading the whole mission's blocks.
  claim @blocks_aboard == count_aboard(@accounts)
  // `is_damaged` spares the planner from reading a whole observation's blocks.
  claim every account in @accounts {
    account.is_damaged == any state in account.blocks { state.is_lost }
  }
  // `undelivered` spares each contact from that too.
  claim every account in @accounts { account.knows_if_home() }
  // An observation can only have got home at a contact that has happened.
  claim every account in @accounts {
    if account.home_at is some(contact) { 1 <= contact <= @contacts }
  }
  claim every method except [enter_contact] {
    @contacts == old @contacts
      and every number, account in old @accounts { @accounts[number].home_at == account.home_at }
  }
  // No protected block is overwritten before delivery.
  claim every account in @accounts {
    if account.is_protected {
      every state in account.blocks { state != :overwritten }
    }
  }
  // Only a contact delivers a block.
  claim every method except [enter_contact] {
    every block: Block { @is_delivered(block) == (old self).is_delivered(block) }
  }
  // No block drops out of the account, and one that's delivered or lost stays so. One that was
  // stored is never booked as refused, and one that has left the recorder never comes back.
  claim every method {
    every block: Block { may_become((old self).state(block), @state(block)) }
  }
  // An account keeps the size, protection and due contact that it was opened with.
  claim every method { keeps_accounts(old @accounts, @accounts) }
  // Only an overwrite loses a block that was waiting.
  claim every method except [enter_overwrite] {
    every block: Block {
      if (old self).state(block) == State.waiting { @is_aboard(block) }
    }
  }
  // A protected block that was stored is on board until it's delivered.
  claim every method {
    every block: Block {
      if (old self).is_aboard(block) and (old self).is_protected(block) {
        @is_aboard(block) or @is_delivered(block)
      }
    }
  }

spec fn may_become(was: State?, now: State?) -> Bool {
  before = was else return true
  after = now else return false
  match before {
    :waiting => after is :waiting | :acknowledged | :overwritten
    :acknowledged => after is :acknowledged | :erased
    :erased | :overwritten | :refused => after == before
  }
}

spec fn count_aboard(accounts: [Account]) -> Int {
  accounts.sum(account => account.blocks.count(state => state.is_aboard))
}

pub spec fn keeps_accounts(was: [Account], now: [Account]) -> Bool {
  was.size <= now.size and every number, account in was {
    now[number].is_protected == account.is_protected
      and now[number].blocks.size == account.blocks.size
      and now[number].due == account.due
  }
}

pub spec fn Account.knows_if_home(self) -> Bool {
  @undelivered == @blocks.count(state => not state.is_delivered)
    and (@home_at is not none) == every state in @blocks { state.is_delivered }
}

// An observation that was already home keeps its contact, and one that has just got home has this
// one.
pub spec fn dates_arrivals(was: [Account], now: [Account], contact: Int) -> Bool {
  was.size == now.size and every number, account in was {
    now[number].home_at == account.home_at
      or account.home_at is none and now[number].home_at is some(at) and at == contact
  }
}

pub spec fn Account.is_due(self, within: Count?, contacts_before: Int) -> Bool {
  count = within else return @due is none
  @due is some(due) and due == contacts_before + count
}

spec fn differ_only_at(was: Ledger, now: Ledger, block: Block) -> Bool {
  now.accounts.size == was.accounts.size
    and every other: Block { other == block or now.state(other) == was.state(other) }
}

pub fn Ledger.new() -> Ledger {
  claim result.accounts.is_empty()

  Ledger {}
}

// Returns none for a block that was never recorded.
pub fn Ledger.state(self, block: Block) -> State? {
  claim (result is not none)
    == (block.observation < @accounts.size
      and block.index < @accounts[block.observation].blocks.size)
  claim if result is some(state) { state == @accounts[block.observation].blocks[block.index] }

  account = try @accounts.get(block.observation)
  account.blocks.get(block.index)
}

pub fn Ledger.is_delivered(self, block: Block) -> Bool {
  claim result == (@state(block) is some(:acknowledged | :erased))

  @state(block) is some(state) and state.is_delivered
}

pub fn Ledger.is_aboard(self, block: Block) -> Bool {
  claim result == (@state(block) is some(:waiting | :acknowledged))

  @state(block) is some(state) and state.is_aboard
}

pub fn Ledger.is_protected(self, block: Block) -> Bool {
  claim result == (block.observation < @accounts.size and @accounts[block.observation].is_protected)

  @accounts.get(block.observation) is some(account) and account.is_protected
}

// Returns none unless all of the span's blocks were recorded.
fn Ledger.states_in(self, span: Span) -> [State]? {
  account = try @accounts.get(span.observation)
  if span.last < account.blocks.size {
    account.blocks[span.first..Int(span.last) + 1]
  } else {
    none
  }
}

// These two read all that's on board at every contact. Unlike `all`, `count` is vectorized.
simd fn Ledger.are_aboard(self, spans: [Span]) -> Bool {
  claim result == every span in spans {
    every block in span.blocks() { @is_aboard(block) }
  }

  spans.all(span => {
    states = @states_in(span) else return false
    states.count(state => state is :waiting | :acknowledged) == states.size
  })
}

pub simd fn Ledger.are_waiting(self, spans: [Span]) -> Bool {
  claim result == every span in spans {
    every block in span.blocks() { @state(block) == State.waiting }
  }

  spans.all(span => {
    states = @states_in(span) else return false
    states.count(state => state == :waiting) == states.size
  })
}

// Opens the next account. The observation's first `stored` blocks are on board.
pub fn Ledger.enter_observation(edit self, observation: Observation, stored: u32) {
  claim fails == (stored > observation.size)
  claim if fails { self == old self }
  claim (old @accounts).is_prefix_of(@accounts)
  claim if succeeds {
    @accounts.size == (old @accounts).size + 1
      and @accounts.last() is some(account)
      and account.is_protected == observation.is_protected
      and account.blocks.size == observation.size
      and account.is_due(observation.within, @contacts)
      and account.home_at is none
      and every at, state in account.blocks {
        state == if at < stored { State.waiting } else { State.refused }
      }
  }

  if stored > observation.size { fail Violation.stored_too_many }
  blocks =
    List.filled_by(observation.size, at => if at < stored { State.waiting } else { State.refused })
  prove blocks.count(state => state.is_aboard) == stored
  @accounts.push(Account {
    is_protected: observation.is_protected,
    is_damaged: stored < observation.size,
    due: observation.within.map(count => Size(@contacts + count)),
    home_at: none,
    undelivered: observation.size,
    blocks,
  })

  @blocks_aboard += stored
}

pub fn Ledger.enter_overwrite(edit self, block: Block) {
  claim if succeeds { (old self).is_aboard(block) and not @is_aboard(block) }
  claim match (old self).state(block) {
    some(:acknowledged) => succeeds and @state(block) == State.erased
    some(:waiting) if (old self).is_protected(block) => fails :overwrote_protected
    some(:waiting) => succeeds and @state(block) == State.overwritten
    else => fails :not_aboard
  }

  claim if fails { self == old self }
  claim differ_only_at(old self, self, block)

  if not @is_aboard(block) { fail Violation.not_aboard }
  is_delivered = @is_delivered(block)
  edit account = @accounts[block.observation]
  if account.is_protected and not is_delivered { fail Violation.overwrote_protected }
  account.blocks[block.index] = if is_delivered { :erased } else { :overwritten }
  if not is_delivered { account.is_damaged = true }
  @blocks_aboard -= 1
}

pub fn Ledger.enter_erasure(edit self, block: Block) {
  claim succeeds == ((old self).state(block) == State.acknowledged)
  claim if succeeds { @state(block) == State.erased }
  claim if fails { self == old self }
  claim differ_only_at(old self, self, block)

  if not @is_aboard(block) { fail Violation.not_aboard }
  if not @is_delivered(block) { fail Violation.erased_undelivered }
  @accounts[block.observation].blocks[block.index] = :erased
  @blocks_aboard -= 1
}

// `sent` has a block for each slot that was used. Returns which of them were acknowledged.
pub fn Ledger.enter_contact(edit self, contact: Contact, sent: [Block]) -> List<Bool> {
  claim succeeds
    == (sent.size <= contact.capacity and every block in sent { (old self).is_aboard(block) })
  claim if fails { self == old self }
  claim if succeeds {
    result.size == sent.size
      and every at in 0..sent.size { result[at] == contact.acknowledges(at + 1) }
  }

  // The blocks that become delivered are just those whose slots were acknowledged.
  claim if succeeds {
    every block: Block {
      @is_delivered(block)
        == ((old self).is_delivered(block) or is_acknowledged(contact, sent, block))
    }
  }

  // Those stay on board, and every other block is left as it was.
  claim @accounts.size == (old @accounts).size
  claim if succeeds {
    every block: Block {
      if is_acknowledged(contact, sent, block) {
        @state(block) == State.acknowledged
      } else {
        @state(block) == (old self).state(block)
      }
    }
  }

  // Every contact has a number, and a resend doesn't move the one that got an observation home.
  claim if succeeds {
    @contacts == old @contacts + 1 and dates_arrivals(old @accounts, @accounts, @contacts)
  }

  if sent.size > contact.capacity { fail Violation.over_capacity }
  if not sent.all(block => @is_aboard(block)) { fail Violation.not_aboard }

  @contacts += 1
  acknowledged = contact.acknowledgments(sent.size)
  for at, block in sent {
    invariant @blocks_aboard == count_aboard(@accounts)
    invariant @accounts.size == (old @accounts).size and keeps_accounts(old @accounts, @accounts)
    invariant every account in @accounts { account.knows_if_home() }
    invariant dates_arrivals(old @accounts, @accounts, @contacts)
    invariant every other: Block {
      if is_acknowledged(contact, sent[..at], other) {
        @state(other) == State.acknowledged
      } else {
        @state(other) == (old self).state(other)
      }
    }

    if acknowledged[at] {
      @accounts[block.observation].acknowledge(block.index, @contacts)
    }
  }

  acknowledged
}

fn Account.acknowledge(edit self, index: u32, contact_number: Size) {
  // The old version resends blocks that have been delivered.
  if @blocks[index] == :acknowledged { return }

  @blocks[index] = :acknowledged
  @undelivered -= 1
  if @undelivered == 0 { @home_at = contact_number }
}

pub spec fn is_acknowledged(contact: Contact, sent: [Block], block: Block) -> Bool {
  any at in 0..sent.size { sent[at] == block and contact.acknowledges(at + 1) }
}

// Checks that the recorder holds just the blocks that are on board by this account, once each.
pub fn Ledger.audit(self, contents: [Span]) {
  claim succeeds == @agrees_with(blocks_of(contents))

  proof counting_is_enough(self, blocks_of(contents))
  if contents.sum(span => span.size()) != @blocks_aboard
      or has_repeats(contents)
      or not @are_aboard(contents) {
    fail Violation.wrong_contents
  }
}

// The recorder lists each observation's blocks together and in order, which shows that none is
// repeated at far less cost than a set of them all.
fn has_repeats(spans: [Span]) -> Bool {
  claim result != blocks_of(spans).all_distinct(block => block)

  if is_grouped_in_order(spans) { return false }
  blocks = unpack(spans)
  Set.of(blocks).size != blocks.size
}

fn is_grouped_in_order(spans: [Span]) -> Bool {
  claim if result { blocks_of(spans).all_distinct(block => block) }

  var seen = Set<u32>()
  for at, span in spans {
    invariant blocks_of(spans[..at]).all_distinct(block => block)

    // A span's blocks are new if its observation is.
    invariant every earlier in spans[..at] { seen.has(earlier.observation) }

    // They're also new if it starts after the last one ends.
    invariant every i in 0..at {
      if spans[i].observation == spans[at - 1].observation { spans[i].last <= spans[at - 1].last }
    }

    if at > 0 and spans[at - 1].observation == span.observation {
      if span.first <= spans[at - 1].last { return false }
    } else if not seen.add(span.observation) {
      return false
    }
  }

  true
}

// Nothing is listed twice, all that's listed is on board, and all that's on board is listed.
pub spec fn Ledger.agrees_with(self, contents: [Block]) -> Bool {
  contents.all_distinct(block => block)
    and every block in contents { @is_aboard(block) }
    and every number, account in @accounts {
      every index, state in account.blocks {
        if state.is_aboard {
          any block in contents { block.observation == number and block.index == index }
        }
      }
    }
}

pub data Tally { recorded: Int, delivered: Int, waiting: Int, overwritten: Int, refused: Int }

pub fn Account.tally(self) -> Tally {
  // Every recorded block is counted once, under the right heading.
  claim result.recorded == @blocks.size
  claim result.recorded == result.delivered + result.waiting + result.overwritten + result.refused
  claim result.delivered == @blocks.count(state => state is :acknowledged | :erased)
  claim result.waiting == @blocks.count(state => state == :waiting)
  claim result.overwritten == @blocks.count(state => state == :overwritten)
  claim result.refused == @blocks.count(state => state == :refused)

  var delivered = 0, waiting = 0, overwritten = 0, refused = 0
  for state in @blocks {
    match state {
      :acknowledged | :erased => delivered += 1
      :waiting => waiting += 1
      :overwritten => overwritten += 1
      :refused => refused += 1
    }
  }

  Tally { recorded: @blocks.size, delivered, waiting, overwritten, refused }
}

pub fn Ledger.total(self) -> Tally {
  claim result.recorded == @accounts.sum(account => account.blocks.size)
  claim result.recorded == result.delivered + result.waiting + result.overwritten + result.refused
  claim result.delivered
    == @accounts.sum(account => account.blocks.count(state => state is :acknowledged | :erased))
  claim result.waiting == blocks_in(@accounts, :waiting)
  claim result.overwritten == blocks_in(@accounts, :overwritten)
  claim result.refused == blocks_in(@accounts, :refused)

  var total = Tally { recorded: 0, delivered: 0, waiting: 0, overwritten: 0, refused: 0 }
  for account in @accounts {
    tally = account.tally()
    total.recorded += tally.recorded
    total.delivered += tally.delivered
    total.waiting += tally.waiting
    total.overwritten += tally.overwritten
    total.refused += tally.refused
  }

  total
}

spec fn blocks_in(accounts: [Account], wanted: State) -> Int {
  accounts.sum(account => account.blocks.count(state => state == wanted))
}

// An observation is home once all of its blocks are delivered.
pub fn Account.is_home(self) -> Bool {
  proved require @knows_if_home()
  claim result == every state in @blocks { state is :acknowledged | :erased }

  @home_at is not none
}

// Returns the numbers of the observations that are home by this ledger and not by the other.
pub fn Ledger.home_unlike(self, other: Ledger) -> List<Int> {
  require @accounts.size == other.accounts.size
  claim every number: Int {
    result.has(number)
      == (0 <= number < @accounts.size
        and @accounts[number].is_home()
        and not other.accounts[number].is_home())
  }

  // Each is named once, in the order that they were made.
  claim every at in 1..result.size { result[at - 1] < result[at] }

  var numbers = List<Int>()
  for number, account in @accounts {
    if account.is_home() and not other.accounts[number].is_home() { numbers.push(number) }
  }

  numbers
}
