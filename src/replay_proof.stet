// Why a run's accounts match its observations, and why their contact numbers are right. `history`
// has the ledger as it began, and as it was at the end of each contact.
part of replay

// Each ledger in the history has delivered just what was acknowledged by then.
spec fn follows_the_contacts(history: [Ledger], ledger: Ledger) -> Bool {
  history.size == ledger.contacts + 1
    and every number: Size {
      every block: Block {
        was_acknowledged_by(block, number)
          == history[min(number, history.size - 1)].is_delivered(block)
      }
    }
    and every block: Block {
      ledger.is_delivered(block) == history[history.size - 1].is_delivered(block)
    }
}

spec fn is_history_of(history: [Ledger], ledger: Ledger) -> Bool {
  opaque
  history.size == ledger.contacts + 1
    and can_name_every_block(ledger)
    and every contact, past in history {
      keeps_accounts(past.accounts, ledger.accounts) and every number, account in ledger.accounts {
        (account.home_at is some(home_at) and home_at <= contact)
          == (number < past.accounts.size and past.accounts[number].home_at is not none)
      }
    }
}

spec fn can_name_every_block(ledger: Ledger) -> Bool {
  every number, account in ledger.accounts {
    number <= u32.max_value() and 1 <= account.blocks.size <= u32.max_value()
  }
}

spec fn adds_event(was: Ledger, now: Ledger, event: Event) -> Bool {
  match event {
    :observe(observation) => adds_observation(was, now, observation)
    :contact(_) => adds_contact(was, now)
    :resize(_) => adds_nothing(was, now)
  }
}

proof fn history_goes_on(history: [Ledger], was: Ledger, now: Ledger, event: Event) {
  require is_history_of(history, was) and adds_event(was, now, event)
  claim is_history_of(if event is :contact(_) { history + [now] } else { history }, now)
}

spec fn has_accounts_of(ledger: Ledger, events: [Event]) -> Bool {
  opaque
  are_accounts_of(ledger.accounts, events.filter_map(event => if event is :observe(observation) {
    observation
  } else {
    none
  }))
}

proof fn accounts_go_on(events: [Event], at: Int, was: Ledger, now: Ledger) {
  require 0 <= at < events.size
    and has_accounts_of(was, events[..at])
    and adds_event(was, now, events[at])
  claim has_accounts_of(now, events[..at + 1])
}

proof fn accounts_follow_observations(mission: Mission, ledger: Ledger) {
  require has_accounts_of(ledger, mission.events)
  claim are_accounts_of(ledger.accounts, mission.observations())
}

proof fn deadlines_go_on(events: [Event], at: Int, was: Ledger, now: Ledger) {
  require 0 <= at < events.size
    and has_deadlines_of(was, events[..at])
    and adds_event(was, now, events[at])
  claim has_deadlines_of(now, events[..at + 1])

  prove every i in 0..=at { events[..at + 1][..i] == events[..at][..i] }
}

proof fn on_time_by_history(history: [Ledger], ledger: Ledger) {
  require is_history_of(history, ledger) and history.size > 0
  claim every number, account in ledger.accounts {
    timing.is_on_time(account)
      == (account.due is some(due) and every block: Block {
        if block.observation == number and block.index < account.blocks.size {
          history[min(due, history.size - 1)].is_delivered(block)
        }
      })
  } by {
    if account.due is some(due) {
      home_by_history(history, ledger, number, min(due, history.size - 1))
    }
  }
}

proof fn home_by_history(history: [Ledger], ledger: Ledger, number: Int, contact: Int) {
  require is_history_of(history, ledger)
    and 0 <= number < ledger.accounts.size
    and 0 <= contact < history.size

  spec account = ledger.accounts[number]
  claim history.size == ledger.contacts + 1
  claim (account.home_at is some(home_at) and home_at <= contact) == every block: Block {
    if block.observation == number and block.index < account.blocks.size {
      history[contact].is_delivered(block)
    }
  }

  past = history[contact]
  if number < past.accounts.size {
    prove every index, state in past.accounts[number].blocks {
      state.is_delivered == past.is_delivered(Block { observation: u32(number), index: u32(index) })
    }
  } else {
    prove not past.is_delivered(Block { observation: u32(number), index: 0 })
  }
}
