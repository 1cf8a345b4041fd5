import ./helpers { packed, span }
import ./ledger { Tally, Violation }
import ./mission { Count }
import ./mission_file { parse }
import ./model { Step }
import ./recorder { Recorders, Recording }

fn burst(observation: u32, size: Size) -> Burst { Burst { observation, size } }

const one_gap = """
  area science 4
  observe first science 4
  contact north 4 lose 1
  observe second science 3
  contact south 4
  """

test "the old version resends past a gap, and records over the block that it's missing" {
  outcome = run(parse(one_gap), :legacy)
  expect outcome.ledger.total()
    == Tally { recorded: 7, delivered: 6, waiting: 0, overwritten: 1, refused: 0 }
  expect outcome.playbacks == [
    Playback { sent: [burst(0, 4)], acknowledged: 3, repeated: 0 },
    Playback { sent: [burst(0, 1), burst(1, 3)], acknowledged: 4, repeated: 1 },
  ]
}

test "the new version erases past a gap, and so has room to keep the block that it's missing" {
  outcome = run(parse(one_gap), :replacement)
  expect outcome.ledger.total()
    == Tally { recorded: 7, delivered: 7, waiting: 0, overwritten: 0, refused: 0 }
  expect outcome.playbacks == [
    Playback { sent: [burst(0, 4)], acknowledged: 3, repeated: 0 },
    Playback { sent: [burst(0, 1), burst(1, 3)], acknowledged: 4, repeated: 0 },
  ]
}

fn playbacks(steps: [Step], version: Version) -> List<Playback> {
  run(parse(model.mission_text(steps)), version).playbacks
}

// Cuts the mission short after each line. If that line is a contact, it's also tried with every
// acknowledgment arriving and with none.
fn expect_no_foresight(steps: [Step], version: Version) {
  whole = playbacks(steps, version)
  var contacts = 0
  for at, step in steps {
    if step is :contact(capacity, _) | :missed(capacity) {
      for other in [Step.contact(capacity, []), Step.missed(capacity)] {
        expect playbacks(steps[..at] + [other], version)[contacts].sent == whole[contacts].sent
      }

      contacts += 1
    }

    expect playbacks(steps[..at + 1], version) == whole[..contacts]
  }
}

// Each line costs several runs, so the long missions are left to the next test.
type FewSteps = List<Step> where it.size <= 8

test "what a contact sends depends on neither later lines nor its own losses" (steps: FewSteps) {
  expect_no_foresight(model.valid(steps, 8), each(Version.all))
}

test "neither version sees what's coming on long missions" {
  expect_no_foresight(model.busy_mission(each(0..5), 40, 8), each(Version.all))
}

fn expect_deadlines_ignored(steps: [Step]) {
  timed = run(parse(model.mission_text(steps)), :legacy)
  plain = run(parse(model.mission_text(model.without_deadlines(steps))), :legacy)
  expect timed.playbacks == plain.playbacks
  expect timed.ledger.accounts.map(account => Account { ..account, due: none })
    == plain.ledger.accounts
}

test "deadlines change nothing that the old version does" (steps: List<Step>) {
  expect_deadlines_ignored(model.valid(steps, 8))
}

test "the old version ignores deadlines on long missions" {
  expect_deadlines_ignored(model.busy_mission(each(0..10), 150, 8))
}

fn tallies(mission: Str, version: Version) -> List<Tally> {
  run(parse(mission), version).ledger.accounts.map(account => account.tally())
}

test "a resize keeps protected blocks that are waiting, even if they don't fit" {
  mission = """
    area a 5
    observe fault a 3 protected
    observe survey a 2
    resize a 2
    observe turned-away a 1 protected
    contact north 2
    observe later a 2
    contact south 9
    """

  expect tallies(mission, each(Version.all)) == [
    Tally { recorded: 3, delivered: 3, waiting: 0, overwritten: 0, refused: 0 },
    Tally { recorded: 2, delivered: 0, waiting: 0, overwritten: 2, refused: 0 },
    Tally { recorded: 1, delivered: 0, waiting: 0, overwritten: 0, refused: 1 },
    Tally { recorded: 2, delivered: 1, waiting: 0, overwritten: 0, refused: 1 },
  ]
}

// After `south`, the old version's oldest block is the second of `log`, which `north` delivered.
test "a resize overwrites a delivered protected block before a routine one that's waiting" {
  mission = """
    area a 4
    observe log a 2 protected
    observe survey a 2
    contact north 2 lose 1
    contact south 1
    resize a 2
    """

  expect tallies(mission, each(Version.all)) == [
    Tally { recorded: 2, delivered: 2, waiting: 0, overwritten: 0, refused: 0 },
    Tally { recorded: 2, delivered: 0, waiting: 2, overwritten: 0, refused: 0 },
  ]
}

// Ends the mission with a resize of its first area, and compares each account before and after.
fn expect_harmless_resize(steps: [Step], size: model.Amount, version: Version) {
  before = run(parse(model.mission_text(steps)), version).ledger.accounts
  mission = parse(model.mission_text(steps + [Step.resize(0, size)]))
  after = run(mission, version).ledger.accounts
  var held = 0, kept = 0, untouchable = 0
  for number, observation in mission.observations() {
    if observation.area != 0 {
      expect after[number] == before[number]
      continue
    }

    expect after[number].tally().delivered == before[number].tally().delivered
    held += before[number].blocks.count(state => state.is_aboard)
    kept += after[number].blocks.count(state => state.is_aboard)
    if observation.is_protected {
      expect after[number].tally() == before[number].tally()
      untouchable += before[number].tally().waiting
    }
  }

  if held <= size { expect after == before } else { expect kept == max(Int(size), untouchable) }
}

test "a resize costs only its own area, only what doesn't fit, and nothing protected" {
  steps = model.busy_mission(each(0..30), 20, 8)
  expect_harmless_resize(steps, model.Amount(each(1, 2, 4, 8)), each(Version.all))
}

// Runs the mission with every area declared at this size, and resized to it.
fn run_with_room(steps: [Step], size: Count, version: Version) -> Outcome {
  var mission = parse(model.mission_text(steps))
  for edit area in mission.areas { area.size = size }
  for edit event in mission.events {
    if edit event is :resize(resize) { resize.size = size }
  }

  run(mission, version)
}

test "room that's never used changes nothing" (drawn: List<Step>) {
  steps = model.valid(drawn, 8)
  version = each(Version.all)
  expect run_with_room(steps, u32.max_value(), version)
    == run_with_room(steps, Count(8 * steps.size + 1), version)
}

const one_miss = "area a 4\nobserve first a 2 protected\nobserve second a 1\ncontact north 1 missed"

test "a recorder that sends too much is caught" {
  Recorders.play_back.answer_next(packed("0.0 0.1"))
  expect run(parse(one_miss), :legacy) fails Violation.over_capacity
}

test "a recorder that erases an unacknowledged block is caught" {
  Recorders.acknowledge_unchecked.answer_next(packed("0.0"))
  expect run(parse(one_miss), :legacy) fails Violation.erased_undelivered
}

test "a recorder that overwrites a protected block is caught" {
  Recorders.record.answer_next(Recording { stored: 2, overwritten: [span(0, 0, 0)] })
  expect run(parse(one_miss), :legacy) fails Violation.overwrote_protected
}

test "a recorder that stores more than it was given is caught" {
  Recorders.record.answer_next(Recording { stored: 3, overwritten: [] })
  expect run(parse(one_miss), each(Version.all)) fails Violation.stored_too_many
}

test "a recorder that keeps a block that it was told to erase is caught" {
  Recorders.erase_unchecked.answer_next(())
  expect run(
    parse("area a 4\nobserve x a 2\ncontact north 1"),
    :replacement,
  ) fails Violation.wrong_contents
}

test "a recorder that keeps a block that a resize overwrote is caught" {
  Recorders.resize_unchecked.answer_next(())
  expect run(
    parse("area a 4\nobserve x a 2\nresize a 1"),
    each(Version.all),
  ) fails Violation.wrong_contents
}

test "a recorder that drops a block and says nothing is caught" {
  Recorders.contents.answer_next(packed("0.0 0.1"))
  expect run(parse(one_miss), :legacy) fails Violation.wrong_contents
}

test "a recorder whose contents are wrong at one contact is caught, though they're right again later" {
  Recorders.contents.answer_next(packed("0.0 0.1 1.0"))
  Recorders.contents.answer_next(packed(each("0.0 0.1", "0.0 0.1 0.1", "0.0 0.1 1.0 2.0")))
  expect run(parse("{one_miss}\ncontact south 3"), each(Version.all)) fails Violation.wrong_contents
}

test "a recorder that drops a block after the last contact is caught" {
  Recorders.contents.answer_next(packed("0.0 0.1 1.0"))
  Recorders.contents.answer_next(packed("0.0 0.1"))
  expect run(parse(one_miss), each(Version.all)) fails Violation.wrong_contents
}
