// Puts the two versions' outcomes side by side.
import unicode
import ./ledger { Account, Ledger, Tally }
import ./mission { Contact, Mission, Observation }
import ./replay { Outcome, Playback, Version }
import ./resizing
import ./timing

pub data Comparison { mission: Mission, legacy: Outcome, replacement: Outcome }

fn Comparison.outcome(self, version: Version) -> read Outcome {
  match version {
    :legacy => @legacy
    :replacement => @replacement
  }
}

// What a table of observations is about. `measure` heads the column that both versions share.
table Topic | success: Str | measure: Str {
  delivery  | "gets home"  | "blocks"
  deadlines | "is on time" | "due"
}

pub fn Comparison.summary(self) -> Text {
  var sections = @differences(:delivery)
  if @mission.has_deadlines() { sections += @differences(:deadlines) }
  if @overfull_areas() is some(section) { sections.push(section) }
  sections.push(@totals())
  sections.join("\n")
}

pub fn Comparison.every_observation(self) -> Text { @side_by_side(:delivery) }

pub fn Comparison.every_standing(self) -> Text { @side_by_side(:deadlines) }

pub fn Comparison.every_contact(self) -> Text {
  observations = @mission.observations()
  var rows: List<List<Text>> = [
    ["Contact", "capacity", "version", "sent", "acknowledged", "in order"],
  ]
  for number, contact in @mission.contacts() {
    name = if contact.is_missed { "{contact.name} (missed)" } else { contact.name }
    rows.push(@playback_row(name, "{contact.capacity}", :legacy, number, observations))
    rows.push(@playback_row("", "", :replacement, number, observations))
  }

  unicode.format_table(rows, [:left, :right, :left, :right, :right])
}

fn Comparison.playback_row(
  self,
  contact: Str,
  capacity: Str,
  version: Version,
  number: Int,
  observations: [Observation],
) -> List<Text> {
  playback = @outcome(version).playbacks[number]
  bursts = playback.sent.map(burst => "{burst.size} {observations[burst.observation].name}")
  [
    contact,
    capacity,
    version.title,
    "{playback.slots_used()}",
    "{playback.acknowledged}",
    bursts.join(", "),
  ]
}

fn Comparison.differences(self, topic: Topic) -> List<Text> {
  [@only_in(:replacement, :legacy, topic), @only_in(:legacy, :replacement, topic)]
}

// Lists the observations that succeed in just this version, and how they fare in the other.
fn Comparison.only_in(self, version: Version, other: Version, topic: Topic) -> Text {
  ledger = @outcome(version).ledger
  other_ledger = @outcome(other).ledger
  numbers = match topic {
    :delivery => ledger.home_unlike(other_ledger)
    :deadlines => timing.on_time_unlike(ledger, other_ledger)
  }

  heading = "Only the {version.title} version {topic.success}:"
  if numbers.is_empty() { return "{heading} nothing\n" }

  columns: List<Text> = ["observation", "kind", topic.measure, "in the {other.title} version"]
  "{heading}\n{@observation_table(topic, columns, numbers, [other])}"
}

fn Comparison.side_by_side(self, topic: Topic) -> Text {
  columns = headings(["Observation", "kind", topic.measure])
  numbers = List.filled_by(@legacy.ledger.accounts.size, number => number)
  @observation_table(topic, columns, numbers, Version.all)
}

// Has a row for each of these observations, which ends with how it fares in each of these versions.
fn Comparison.observation_table(
  self,
  topic: Topic,
  take columns: List<Text>,
  numbers: [Int],
  versions: [Version],
) -> Text {
  observations = @mission.observations()
  contacts: List<Contact> = if topic == :deadlines { @mission.contacts() } else { [] }
  var rows: List<List<Text>> = [columns]
  for number in numbers {
    observation = observations[number]
    measure = match topic {
      :delivery => "{observation.size}"
      :deadlines => due_text(@legacy.ledger.accounts[number])  // It's the same in both versions.
    }

    var row = List<Text>()
    row.reserve(3 + versions.size)  // Rows that grow by themselves waste room in a long table.
    row.push(observation.name)
    row.push(kind(observation.is_protected))
    row.push(measure)
    for version in versions {
      ledger = @outcome(version).ledger
      row.push(match topic {
        :delivery => fates(ledger.accounts[number].tally())
        :deadlines => standing_text(ledger, number, contacts)
      })
    }

    rows.push(row)
  }

  unicode.format_table(rows, [:left, :left, :right])
}

fn Comparison.overfull_areas(self) -> Text? {
  resizes = @mission.resizes()
  numbers = resizing.overfull(resizes, @legacy.holdings, @replacement.holdings)
  if numbers.is_empty() { return none }

  columns: List<Text> = ["area", "line", "size"]
  var rows: List<List<Text>> = [columns + Version.all.map(version => "{version.title} holds")]
  for number in numbers {
    resize = resizes[number]
    row: List<Text> = [@mission.areas[resize.area].name, "{resize.line_number}", "{resize.size}"]
    rows.push(row + Version.all.map(version => "{@outcome(version).holdings[number]}"))
  }

  heading = "Protected blocks keep an area over its size:"
  "{heading}\n{unicode.format_table(rows, [:left, :right, :right, :right, :right])}"
}

fn Comparison.totals(self) -> Text {
  figures = Version.all.map(version => @figures(@outcome(version)))
  var rows: List<List<Text>> = [headings(["Totals"])]
  for at, (label, _) in figures[0] {
    row: List<Text> = [label]
    rows.push(row + figures.map(column => "{column[at].1}"))
  }

  unicode.format_table(rows, [:left, :right, :right])
}

// These headings, and then one for each version.
fn headings(take first: List<Text>) -> List<Text> {
  first + Version.all.map(version => "{version.title}")
}

fn Comparison.figures(self, outcome: Outcome) -> List<(Text, Int)> {
  var figures = delivery_figures(outcome)
  if @mission.has_deadlines() { figures += deadline_figures(outcome.ledger) }
  figures
}

fn delivery_figures(outcome: Outcome) -> List<(Text, Int)> {
  accounts = outcome.ledger.accounts
  total = outcome.ledger.total()
  [
    ("observations made", accounts.size),
    ("  home", accounts.count(account => account.is_home())),
    ("protected observations made", accounts.count(account => account.is_protected)),
    ("  home", accounts.count(account => account.is_protected and account.is_home())),
    ("blocks recorded", total.recorded),
    ("  delivered", total.delivered),
    ("  still waiting", total.waiting),
    ("  lost (overwritten)", total.overwritten),
    ("  lost (no room)", total.refused),
    ("blocks sent", outcome.playbacks.sum(playback => playback.slots_used())),
    ("  already delivered", outcome.playbacks.sum(playback => playback.repeated)),
  ]
}

fn deadline_figures(ledger: Ledger) -> List<(Text, Int)> {
  var figures: List<(Text, Int)> = [
    ("observations with a deadline", ledger.accounts.count(account => account.due is not none)),
  ]
  for (standing, count) in timing.totals(ledger) { figures.push(("  {standing.label}", count)) }
  figures
}

fn kind(is_protected: Bool) -> Str {
  if is_protected { "protected" } else { "routine" }
}

fn due_text(account: Account) -> Text {
  if account.due is some(due) { "{due}" } else { "-" }
}

// As in "overdue" or "late at contact 3 (polar)".
fn standing_text(ledger: Ledger, number: Int, contacts: [Contact]) -> Text {
  account = ledger.accounts[number]
  label = timing.standing(account, ledger.contacts).label
  home_at = account.home_at else return label
  "{label} at contact {home_at} ({contacts[home_at - 1].name})"
}

// As in "3 delivered, 1 lost (overwritten)".
fn fates(tally: Tally) -> Text {
  counts = [
    (tally.delivered, "delivered"),
    (tally.waiting, "waiting"),
    (tally.overwritten, "lost (overwritten)"),
    (tally.refused, "lost (no room)"),
  ]

  counts.filter(((count, _)) => count > 0).map(((count, fate)) => "{count} {fate}").join(", ")
}
