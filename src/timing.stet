// Where each observation stands against its deadline, by one version's ledger.
import ./ledger { Account }

// Only an observation without a deadline is just `home` or `waiting`.
pub table Standing | label: Str {
  on_time          | "on time"
  late             | "late"
  lost             | "lost"
  overdue          | "overdue"
  not_yet_due      | "not yet due"
  home             | "home"
  waiting          | "waiting"
}

// `contacts` counts those that have happened.
pub fn standing(account: Account, contacts: Size) -> Standing {
  if account.is_damaged { return :lost }

  match (account.home_at, account.due) {
    (some(home_at), some(due)) => if home_at <= due { :on_time } else { :late }
    (none, some(due)) => if due <= contacts { :overdue } else { :not_yet_due }
    (some(_), none) => :home
    (none, none) => :waiting
  }
}
