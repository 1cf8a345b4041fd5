// Where each observation stands against its deadline, by one version's ledger.
import ./ledger { Account, Ledger }

// Only an observation without a deadline is just `home` or `waiting`.
pub table Standing | label: Str {
  on_time          | "on time"
  late             | "late"
  lost             | "lost"
  overdue          | "overdue"
  not_yet_due      | "not yet due"
  home             | "home"
  waiting          | "waiting"
}

// `contacts` counts those that have happened.
pub fn standing(account: Account, contacts: Size) -> Standing {
  if account.is_damaged { return :lost }

  match (account.home_at, account.due) {
    (some(home_at), some(due)) => if home_at <= due { :on_time } else { :late }
    (none, some(due)) => if due <= contacts { :overdue } else { :not_yet_due }
    (some(_), none) => :home
    (none, none) => :waiting
  }
}

pub spec fn is_on_time(account: Account) -> Bool {
  account.home_at is some(home_at) and account.due is some(due) and home_at <= due
}

// What each standing says about the observation's blocks.
pub proof fn standings_are_true(ledger: Ledger, number: Size) {
  require number < ledger.accounts.size

  spec account = ledger.accounts[number]
  spec is_home = every state in account.blocks { state is :acknowledged | :erased }
  spec is_lost = any state in account.blocks { state is :overwritten | :refused }
  spec is_waiting = not is_home and not is_lost
  claim (standing(account, ledger.contacts) == :on_time) == is_on_time(account)
  claim match standing(account, ledger.contacts) {
    :on_time => is_home
    :late => is_home and account.due is not none
    :lost => is_lost and account.home_at is none
    :overdue => is_waiting and account.due is some(due) and due <= ledger.contacts
    :not_yet_due => is_waiting and account.due is some(due) and due > ledger.contacts
    :home => is_home and account.due is none
    :waiting => is_waiting and account.due is none
  }
}

// Returns the numbers of the observations that are on time by this ledger and not by the other.
pub fn on_time_unlike(ledger: Ledger, other: Ledger) -> List<Int> {
  require ledger.accounts.size == other.accounts.size
  claim every number: Int {
    result.has(number)
      == (0 <= number < ledger.accounts.size
        and is_on_time(ledger.accounts[number])
        and not is_on_time(other.accounts[number]))
  }

  // Each is named once, in the order that they were made.
  claim every at in 1..result.size { result[at - 1] < result[at] }

  var numbers = List<Int>()
  for number, account in ledger.accounts {
    if standing(account, ledger.contacts) == :on_time
        and standing(other.accounts[number], other.contacts) != :on_time {
      numbers.push(number)
    }
  }

  numbers
}

const deadline_standings: List<Standing> = [:on_time, :late, :lost, :overdue, :not_yet_due]

// Counts the observations that have a deadline, by their standing.
pub fn totals(ledger: Ledger) -> List<(Standing, Int)> {
  claim result.sum(total => total.1) == ledger.accounts.count(account => account.due is not none)

  deadline_standings.map(wanted => (wanted, count_with(ledger, wanted)))
}

fn count_with(ledger: Ledger, wanted: Standing) -> Int {
  ledger.accounts.count(
    account => account.due is not none and standing(account, ledger.contacts) == wanted
  )
}
