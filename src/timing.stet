// Where each observation stands against its deadline, by one version's ledger.
import ./ledger { Account, Ledger }

// Only an observation without a deadline is just `home` or `waiting`.
pub table Standing | label: Str {
  on_time          | "on time"
  late             | "late"
  lost             | "lost"
  overdue          | "overdue"
  not_yet_due      | "not yet due"
  home             | "home"
  waiting          | "waiting"
}

// `contacts` counts those that have happened.
pub fn standing(account: Account, contacts: Size) -> Standing {
  if account.is_damaged { return :lost }

  match (account.home_at, account.due) {
    (some(home_at), some(due)) => if home_at <= due { :on_time } else { :late }
    (none, some(due)) => if due <= contacts { :overdue } else { :not_yet_due }
    (some(_), none) => :home
    (none, none) => :waiting
  }
}

// Returns the numbers of the observations that are on time by this ledger and not by the other.
pub fn on_time_unlike(ledger: Ledger, other: Ledger) -> List<Int> {
  require ledger.accounts.size == other.accounts.size

  var numbers = List<Int>()
  for number, account in ledger.accounts {
    if standing(account, ledger.contacts) == :on_time
        and standing(other.accounts[number], other.contacts) != :on_time {
      numbers.push(number)
    }
  }

  numbers
}

const deadline_standings: List<Standing> = [:on_time, :late, :lost, :overdue, :not_yet_due]

// Counts the observations that have a deadline, by their standing.
pub fn totals(ledger: Ledger) -> List<(Standing, Int)> {
  deadline_standings.map(wanted => (wanted, count_with(ledger, wanted)))
}

fn count_with(ledger: Ledger, wanted: Standing) -> Int {
  ledger.accounts.count(
    account => account.due is not none and standing(account, ledger.contacts) == wanted
  )
}
