// Puts the two versions' outcomes side by side.
import unicode
import ./ledger { Account, Ledger, Tally }
import ./mission { Contact, Mission, Observation }
import ./replay { Outcome, Playback }
import ./resizing
import ./timing

pub data Comparison { mission: Mission, legacy: Outcome, replacement: Outcome }

pub fn Comparison.summary(self) -> Text {
  var sections: List<Text> = [
    @only_home("new", @replacement, "old", @legacy),
    @only_home("old", @legacy, "new", @replacement),
  ]

  if @mission.has_deadlines() {
    sections.push(@only_on_time("new", @replacement, "old", @legacy))
    sections.push(@only_on_time("old", @legacy, "new", @replacement))
  }

  if @overfull_areas() is some(section) { sections.push(section) }
  sections.push(@totals())
  sections.join("\n")
}

pub fn Comparison.every_observation(self) -> Text {
  var rows: List<List<Text>> = [["Observation", "kind", "blocks", "old", "new"]]
  for number, observation in @mission.observations() {
    rows.push([
      observation.name,
      kind(observation.is_protected),
      "{observation.size}",
      fates(@legacy.ledger.accounts[number].tally()),
      fates(@replacement.ledger.accounts[number].tally()),
    ])
  }

  unicode.format_table(rows, [:left, :left, :right])
}

pub fn Comparison.every_contact(self) -> Text {
  observations = @mission.observations()
  var rows: List<List<Text>> = [
    ["Contact", "capacity", "version", "sent", "acknowledged", "in order"],
  ]
  for number, contact in @mission.contacts() {
    name = if contact.is_missed { "{contact.name} (missed)" } else { contact.name }
    rows.push(
      playback_row(name, "{contact.capacity}", "old", @legacy.playbacks[number], observations)
    )
    rows.push(playback_row("", "", "new", @replacement.playbacks[number], observations))
  }

  unicode.format_table(rows, [:left, :right, :left, :right, :right])
}

pub fn Comparison.every_standing(self) -> Text {
  contacts = @mission.contacts()
  var rows: List<List<Text>> = [["Observation", "kind", "due", "old", "new"]]
  for number, observation in @mission.observations() {
    rows.push([
      observation.name,
      kind(observation.is_protected),
      due_text(@legacy.ledger.accounts[number]),
      standing_text(@legacy.ledger, number, contacts),
      standing_text(@replacement.ledger, number, contacts),
    ])
  }

  unicode.format_table(rows, [:left, :left, :right])
}

fn playback_row(
  contact: Str,
  capacity: Str,
  version: Str,
  playback: Playback,
  observations: [Observation],
) -> List<Text> {
  bursts = playback.sent.map(burst => "{burst.size} {observations[burst.observation].name}")
  [
    contact,
    capacity,
    version,
    "{playback.slots_used()}",
    "{playback.acknowledged}",
    bursts.join(", "),
  ]
}

fn Comparison.only_home(
  self,
  title: Str,
  outcome: Outcome,
  other_title: Str,
  other: Outcome,
) -> Text {
  heading = "Only the {title} version gets home:"
  numbers = outcome.ledger.home_unlike(other.ledger)
  if numbers.is_empty() { return "{heading} nothing\n" }

  observations = @mission.observations()
  var rows: List<List<Text>> = [["observation", "kind", "blocks", "in the {other_title} version"]]
  for number in numbers {
    observation = observations[number]
    rows.push([
      observation.name,
      kind(observation.is_protected),
      "{observation.size}",
      fates(other.ledger.accounts[number].tally()),
    ])
  }

  "{heading}\n{unicode.format_table(rows, [:left, :left, :right])}"
}

fn Comparison.only_on_time(
  self,
  title: Str,
  outcome: Outcome,
  other_title: Str,
  other: Outcome,
) -> Text {
  heading = "Only the {title} version is on time:"
  numbers = timing.on_time_unlike(outcome.ledger, other.ledger)
  if numbers.is_empty() { return "{heading} nothing\n" }

  observations = @mission.observations()
  contacts = @mission.contacts()
  var rows: List<List<Text>> = [["observation", "kind", "due", "in the {other_title} version"]]
  for number in numbers {
    observation = observations[number]
    rows.push([
      observation.name,
      kind(observation.is_protected),
      due_text(outcome.ledger.accounts[number]),
      standing_text(other.ledger, number, contacts),
    ])
  }

  "{heading}\n{unicode.format_table(rows, [:left, :left, :right])}"
}

fn Comparison.overfull_areas(self) -> Text? {
  resizes = @mission.resizes()
  numbers = resizing.overfull(resizes, @legacy.holdings, @replacement.holdings)
  if numbers.is_empty() { return none }

  var rows: List<List<Text>> = [["area", "line", "size", "old holds", "new holds"]]
  for number in numbers {
    resize = resizes[number]
    rows.push([
      @mission.areas[resize.area].name,
      "{resize.line_number}",
      "{resize.size}",
      "{@legacy.holdings[number]}",
      "{@replacement.holdings[number]}",
    ])
  }

  heading = "Protected blocks keep an area over its size:"
  "{heading}\n{unicode.format_table(rows, [:left, :right, :right, :right, :right])}"
}

fn Comparison.totals(self) -> Text {
  var rows: List<List<Text>> = [["Totals", "old", "new"]]
  new_figures = @figures(@replacement)
  for at, (label, old_figure) in @figures(@legacy) {
    rows.push([label, "{old_figure}", "{new_figures[at].1}"])
  }

  unicode.format_table(rows, [:left, :right, :right])
}

fn Comparison.figures(self, outcome: Outcome) -> List<(Text, Int)> {
  var figures = delivery_figures(outcome)
  if @mission.has_deadlines() { figures += deadline_figures(outcome.ledger) }
  figures
}

fn delivery_figures(outcome: Outcome) -> List<(Text, Int)> {
  accounts = outcome.ledger.accounts
  total = outcome.ledger.total()
  [
    ("observations made", accounts.size),
    ("  home", accounts.count(account => account.is_home())),
    ("protected observations made", accounts.count(account => account.is_protected)),
    ("  home", accounts.count(account => account.is_protected and account.is_home())),
    ("blocks recorded", total.recorded),
    ("  delivered", total.delivered),
    ("  still waiting", total.waiting),
    ("  lost (overwritten)", total.overwritten),
    ("  lost (no room)", total.refused),
    ("blocks sent", outcome.playbacks.sum(playback => playback.slots_used())),
    ("  already delivered", outcome.playbacks.sum(playback => playback.repeated)),
  ]
}

fn deadline_figures(ledger: Ledger) -> List<(Text, Int)> {
  var figures: List<(Text, Int)> = [
    ("observations with a deadline", ledger.accounts.count(account => account.due is not none)),
  ]
  for (standing, count) in timing.totals(ledger) { figures.push(("  {standing.label}", count)) }
  figures
}

fn kind(is_protected: Bool) -> Str {
  if is_protected { "protected" } else { "routine" }
}

fn due_text(account: Account) -> Text {
  if account.due is some(due) { "{due}" } else { "-" }
}

// As in "overdue" or "late at contact 3 (polar)".
fn standing_text(ledger: Ledger, number: Int, contacts: [Contact]) -> Text {
  account = ledger.accounts[number]
  label = timing.standing(account, ledger.contacts).label
  home_at = account.home_at else return label
  "{label} at contact {home_at} ({contacts[home_at - 1].name})"
}

// As in "3 delivered, 1 lost (overwritten)".
fn fates(tally: Tally) -> Text {
  counts = [
    (tally.delivered, "delivered"),
    (tally.waiting, "waiting"),
    (tally.overwritten, "lost (overwritten)"),
    (tally.refused, "lost (no room)"),
  ]

  counts.filter(((count, _)) => count > 0).map(((count, fate)) => "{count} {fate}").join(", ")
}
