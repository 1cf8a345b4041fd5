// The terms that the claims about a run and its steps use.
part of replay

spec fn are_accounts_of(accounts: [Account], observations: [Observation]) -> Bool {
  accounts.size == observations.size and every number, observation in observations {
    accounts[number].blocks.size == observation.size
      and accounts[number].is_protected == observation.is_protected
  }
}

spec fn are_playbacks_of(playbacks: [Playback], contacts: [Contact]) -> Bool {
  playbacks.size == contacts.size
    and every number, contact in contacts { is_playback_of(playbacks[number], contact) }
}

spec fn is_playback_of(playback: Playback, contact: Contact) -> Bool {
  slots = playback.sent.sum(burst => burst.size)
  slots <= contact.capacity
    and playback.acknowledged == range_list(0, slots).count(at => contact.acknowledges(at + 1))
}

spec fn are_holdings(holdings: [Int]) -> Bool {
  holdings.size == resize_area.calls.size
    and every number, holding in holdings { resize_area.calls[number].result == holding }
}

spec fn has_deadlines_of(ledger: Ledger, events: [Event]) -> Bool {
  opaque
  accounts = ledger.accounts
  ledger.contacts == events.count(event => event is :contact(_))
    and accounts.size == events.count(event => event is :observe(_))
    and every at, event in events {
      if event is :observe(observation) {
        accounts.get(events[..at].count(earlier => earlier is :observe(_))) is some(account)
          and account.is_due(
            observation.within,
            events[..at].count(earlier => earlier is :contact(_)),
          )
      }
    }
}

spec fn events_entered() -> Int {
  Ledger.enter_observation.calls.size + Ledger.enter_contact.calls.size + Recorder.resize.calls.size
}

spec fn entered_one_contact(number: Int) -> Bool {
  Ledger.enter_contact.calls.size == 1
    and every Ledger.enter_contact(known, _, _) returned _ { known.contacts == number }
}

spec fn was_acknowledged(block: Block) -> Bool {
  any Ledger.enter_contact(_, contact, sent) returned _ { is_acknowledged(contact, sent, block) }
}

// `known` is the ledger as the call left it, so its count of contacts is that contact's number.
spec fn was_acknowledged_by(block: Block, last_contact: Int) -> Bool {
  any Ledger.enter_contact(known, contact, sent) returned _ {
    known.contacts <= last_contact and is_acknowledged(contact, sent, block)
  }
}

spec fn adds_acknowledged(was: Ledger, now: Ledger) -> Bool {
  every block: Block {
    now.is_delivered(block) == (was.is_delivered(block) or was_acknowledged(block))
  }
}

spec fn has_left(ledger: Ledger, block: Block) -> Bool {
  ledger.state(block) is some(:erased | :overwritten)
}

// If the block is named, it leaves the recorder. Otherwise it stays as it was.
spec fn leaves_if(is_named: Bool, was: Ledger, now: Ledger, block: Block) -> Bool {
  if is_named { has_left(now, block) } else { now.state(block) == was.state(block) }
}

spec fn adds_observation(was: Ledger, now: Ledger, observation: Observation) -> Bool {
  opaque
  now.contacts == was.contacts
    and was.accounts.size <= u32.max_value()
    and now.accounts.size == was.accounts.size + 1
    and keeps_accounts(was.accounts, now.accounts)
    and every number, account in was.accounts { now.accounts[number].home_at == account.home_at }
    and now.accounts.last() is some(opened)
    and opened.blocks.size == observation.size
    and opened.is_protected == observation.is_protected
    and opened.is_due(observation.within, was.contacts)
    and opened.home_at is none
}

spec fn adds_contact(was: Ledger, now: Ledger) -> Bool {
  opaque
  now.contacts == was.contacts + 1
    and keeps_accounts(was.accounts, now.accounts)
    and dates_arrivals(was.accounts, now.accounts, now.contacts)
}

spec fn adds_nothing(was: Ledger, now: Ledger) -> Bool {
  opaque
  now.contacts == was.contacts
    and now.accounts.size == was.accounts.size
    and keeps_accounts(was.accounts, now.accounts)
    and every number, account in was.accounts { now.accounts[number].home_at == account.home_at }
}
