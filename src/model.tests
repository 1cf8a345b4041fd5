// A slow and plain model of both versions, written from README.md. An area is just a list, and
// nothing here calls the program or the C code.
import random

pub type Amount = Int where 1 <= it <= 300

// One line of a mission. `lost` has each range's first and last slot.
pub type Step =
  | area(size: Amount)
  | observe(area: u8, size: Amount, is_protected: Bool, within: u32?)
  | contact(capacity: u32, lost: List<(u32, u32)>)
  | missed(capacity: u32)
  | resize(area: u8, size: Amount)

// Turns any steps into a mission that's allowed, by making them name only areas and slots that
// exist. No size, capacity or deadline in it is above `limit`.
pub fn valid(steps: [Step], limit: Amount) -> List<Step> {
  var mission = List<Step>(), areas = 0
  for step in steps {
    match step {
      :area(size) => {
        mission.push(:area(Amount(1 + (size - 1) % limit)))
        areas += 1
      }
      :observe(area, size, is_protected, wanted) => {
        if areas == 0 {
          mission.push(:area(Amount(1 + area % limit)))
          areas = 1
        }

        within = wanted.map(count => u32(1 + count % limit))
        mission.push(
          :observe(u8(area % areas), Amount(1 + (size - 1) % limit), is_protected, within)
        )
      }
      :contact(wanted, ranges) => {
        capacity = u32(wanted % (limit + 1))
        lost = ranges.filter(_ => capacity > 0).map(((a, b)) => {
          (1 + min(a % capacity, b % capacity), 1 + max(a % capacity, b % capacity))
        })

        mission.push(:contact(capacity, lost))
      }
      :missed(wanted) => mission.push(:missed(u32(wanted % (limit + 1))))
      :resize(area, size) => if areas > 0 {
        mission.push(:resize(u8(area % areas), Amount(1 + (size - 1) % limit)))
      }
    }
  }

  mission
}

// Generated lists are short, so these missions are the ones that wrap each area many times. They
// start with two areas, and others are declared along the way.
pub fn busy_mission(seed: Int, length: Size, limit: Amount) -> List<Step> {
  var rng = random.new(seed)
  var steps: List<Step> = [:area(Amount(1 + rng.below(limit))), :area(limit)]
  for _ in 0..length {
    capacity = rng.below(limit + 1)
    steps.push(match rng.below(56) {
      0 => Step.area(Amount(1 + rng.below(limit)))
      1..=5 => Step.missed(u32(capacity))
      6..=25 => Step.contact(
        u32(capacity),
        List.filled_by(rng.below(4), _ => {
          first = rng.below(limit)
          (u32(first), u32(first + rng.below(2) * rng.below(limit / 3 + 1)))
        }),
      )
      50..=55 => Step.resize(u8(rng.below(256)), Amount(1 + rng.below(limit)))
      else => Step.observe(
        u8(rng.below(256)),
        Amount(1 + rng.below(limit.ceil_div(2))),
        rng.below(4) == 0,
        if rng.below(3) == 0 { none } else { u32(rng.below(2) * rng.below(5)) },
      )
    })
  }

  valid(steps, limit)
}

pub fn without_deadlines(steps: [Step]) -> List<Step> {
  steps.map(step => match step {
    :observe(area, size, is_protected, _) => Step.observe(area, size, is_protected, none)
    else => step
  })
}

pub fn without_resizes(steps: [Step]) -> List<Step> {
  steps.filter(step => step is not :resize(_, _))
}

// An observation's number, and a block's.
type Label = (Int, Int)

data Made { size: Int, is_protected: Bool, due: Int? }

// The blocks that one contact carried, and those of them that were acknowledged.
data Pass { station: Text, sent: List<Label>, heard: Set<Label> }

type Model {
  is_new: Bool,
  area_sizes: List<Int> = [],
  areas: List<List<Label>> = [],
  made: List<Made> = [],
  delivered: Set<Label> = Set(),
  overwritten: Set<Label> = Set(),
  refused: Set<Label> = Set(),
  passes: List<Pass> = [],
  repeated: Int = 0,
  held_after_line: Map<Int, List<Int>> = Map(),  // How many blocks each area then held.
}

fn Model.observe(edit self, area: Int, size: Int, is_protected: Bool, within: u32?) {
  number = @made.size
  @made.push(Made { size, is_protected, due: within.map(count => @passes.size + count) })
  for index in 0..size {
    if @areas[area].size > @area_sizes[area] {
      @refused.add((number, index))
      continue
    }

    if @areas[area].size == @area_sizes[area] {
      if @made[@areas[area][0].0].is_protected {
        @refused.add((number, index))
        continue
      }

      oldest = @areas[area].remove(0)
      if not @delivered.has(oldest) { @overwritten.add(oldest) }
    }

    @areas[area].push((number, index))
  }
}

fn Model.resize(edit self, area: Int, size: Int) {
  @area_sizes[area] = size
  while @areas[area].size > size {
    at = @areas[area].find_where(label => not @made[label.0].is_protected or @delivered.has(label))
      else return
    oldest = @areas[area].remove(at)
    if not @delivered.has(oldest) { @overwritten.add(oldest) }
  }
}

fn Model.contact(edit self, name: Str, capacity: u32, lost: [(u32, u32)]) {
  var queue = @aboard()
  if @is_new {
    urgent = @urgent(capacity)
    ranks = List.filled_by(@made.size, number => {
      turn = urgent.find(number) else urgent.size
      (not @made[number].is_protected, turn, @is_damaged(number), @waiting(number))
    })

    queue.sort_by(label => (ranks[label.0], label))
  }

  queue.truncate(capacity)
  var heard = Set<Label>()
  for at, label in queue {
    if not lost.any(((first, last)) => first <= at + 1 <= last) { heard.add(label) }
  }

  @passes.push(Pass { station: name, sent: queue, heard })
  @repeated += queue.count(label => @delivered.has(label))
  @delivered.add_all(heard)
  for edit area in @areas {
    while area.first() is some(oldest) and heard.has(oldest) { _ = area.remove(0) }
    if @is_new { area.retain(label => not heard.has(label)) }
  }
}

// The observations that are urgent at the next contact, each in its turn.
fn Model.urgent(self, capacity: u32) -> List<Int> {
  now = @passes.size + 1
  var urgent = List<Int>()
  for is_protected in [true, false] {
    var slots_left = Int(capacity)
    if not is_protected {
      slots_left -= @aboard().count(label => @made[label.0].is_protected)
    }

    var turns = List<(Int, Int, Int)>()
    for number, made in @made {
      if made.is_protected == is_protected and made.due is some(due) {
        turns.push((due, @waiting(number), number))
      }
    }

    for (due, waiting, number) in turns.sorted() {
      if @is_damaged(number) or due < now or (due == now and waiting > slots_left) { continue }
      urgent.push(number)
      slots_left -= waiting
    }
  }

  urgent
}

fn count_of(labels: Set<Label>, number: Int) -> Int { labels.count(label => label.0 == number) }

fn Model.aboard(self) -> List<Label> { @areas.flat_map(area => area) }

fn Model.waiting(self, number: Int) -> Int {
  @areas.sum(area => area.count(label => label.0 == number and not @delivered.has(label)))
}

fn Model.is_home(self, number: Int) -> Bool { count_of(@delivered, number) == @made[number].size }

// Goes through the contacts again, until all of the observation's blocks have been heard.
fn Model.home_at(self, number: Int) -> Int? {
  var heard = Set<Label>()
  for at, pass in @passes {
    for label in pass.heard {
      if label.0 == number { heard.add(label) }
    }

    if heard.size == @made[number].size { return at + 1 }
  }

  none
}

fn Model.standing(self, number: Int) -> Text {
  if @home_at(number) is some(contact) {
    place = "at contact {contact} ({@passes[contact - 1].station})"
    due = @made[number].due else return "home {place}"
    return if contact > due { "late {place}" } else { "on time {place}" }
  }

  if @is_damaged(number) { return "lost" }
  due = @made[number].due else return "waiting"
  if @passes.size < due { "not yet due" } else { "overdue" }
}

fn Model.is_damaged(self, number: Int) -> Bool {
  count_of(@overwritten, number) + count_of(@refused, number) > 0
}

fn Model.fates(self, number: Int) -> Text {
  parts: List<Text> = [
    "{count_of(@delivered, number)} delivered",
    "{@waiting(number)} waiting",
    "{count_of(@overwritten, number)} lost (overwritten)",
    "{count_of(@refused, number)} lost (no room)",
  ]

  parts.filter(part => not part.starts_with("0 ")).join(", ")
}

fn Made.kind(self) -> Str {
  if @is_protected { "protected" } else { "routine" }
}

fn describe(number: Int, made: Made) -> Text { "o{number} {made.kind()} {made.size}" }

fn describe_due(number: Int, made: Made) -> Text {
  "o{number} {made.kind()} {made.due.map(due => "{due}") else "-"}"
}

fn Model.only_home(self, other: Model, title: Str, other_title: Str) -> Text {
  var rows = ""
  for number, made in @made {
    if @is_home(number) and not other.is_home(number) {
      rows.add("{describe(number, made)} {other.fates(number)}\n")
    }
  }

  if rows == "" { return "Only the {title} version gets home: nothing\n" }
  "Only the {title} version gets home:\nobservation kind blocks in the {other_title} version\n{rows}"
}

fn Model.only_on_time(self, other: Model, title: Str, other_title: Str) -> Text {
  var rows = ""
  for number, made in @made {
    if @standing(number).starts_with("on time")
        and not other.standing(number).starts_with("on time") {
      rows.add("{describe_due(number, made)} {other.standing(number)}\n")
    }
  }

  if rows == "" { return "Only the {title} version is on time: nothing\n" }
  "Only the {title} version is on time:\nobservation kind due in the {other_title} version\n{rows}"
}

fn played(steps: [Step], is_new: Bool) -> Model {
  var model = Model { is_new }
  for at, step in steps {
    match step {
      :area(size) => {
        model.area_sizes.push(size)
        model.areas.push([])
      }
      :observe(area, size, is_protected, within) => model.observe(area, size, is_protected, within)
      :contact(capacity, lost) => model.contact(station(at), capacity, lost)
      :missed(capacity) => model.contact(station(at), capacity, [(1, capacity)])
      :resize(area, size) => model.resize(area, size)
    }

    model.held_after_line[at + 1] = model.areas.map(area => Int(area.size))
  }

  model
}

// The whole report with all of its options, with one space between words.
pub fn expected_report(steps: [Step]) -> Text {
  models = [played(steps, false), played(steps, true)]
  numbers = List.filled_by(models[0].made.size, number => number)
  protected = numbers.filter(number => models[0].made[number].is_protected)
  with_deadline = numbers.filter(number => models[0].made[number].due is not none)
  has_deadlines = not with_deadline.is_empty()
  on_time = if has_deadlines { on_time_sections(models) } else { "" }
  """
    {models[1].only_home(models[0], "new", "old")}
    {models[0].only_home(models[1], "old", "new")}
    {on_time}{overfull_section(models, steps)}Totals old new
    observations made {both(models, model => model.made.size)}
    home {both(models, model => numbers.count(number => model.is_home(number)))}
    protected observations made {protected.size} {protected.size}
    home {both(models, model => protected.count(number => model.is_home(number)))}
    blocks recorded {both(models, model => model.made.sum(made => made.size))}
    delivered {both(models, model => model.delivered.size)}
    still waiting {both(models, model => numbers.sum(number => model.waiting(number)))}
    lost (overwritten) {both(models, model => model.overwritten.size)}
    lost (no room) {both(models, model => model.refused.size)}
    blocks sent {both(models, model => model.passes.sum(pass => pass.sent.size))}
    already delivered {both(models, model => model.repeated)}
    {if has_deadlines { deadline_totals(models, with_deadline) } else { "" }}
    {every_observation(models)}

    {every_contact(models, steps)}

    {every_standing(models)}
    """
}

fn on_time_sections(models: [Model]) -> Text {
  "{models[1].only_on_time(models[0], "new", "old")}\n"
    + "{models[0].only_on_time(models[1], "old", "new")}\n"
}

fn overfull_section(models: [Model], steps: [Step]) -> Text {
  var rows = ""
  for at, step in steps {
    line = at + 1
    if step is :resize(area, size) and models.any(model => model.held(area, line) > size) {
      rows.add("a{area} {line} {size} {both(models, model => model.held(area, line))}\n")
    }
  }

  if rows == "" { return "" }
  "Protected blocks keep an area over its size:\narea line size old holds new holds\n{rows}\n"
}

fn Model.held(self, area: Int, line: Int) -> Int { @held_after_line[line][area] }

fn deadline_totals(models: [Model], numbers: [Int]) -> Text {
  var text = "observations with a deadline {numbers.size} {numbers.size}\n"
  for label in "on time,late,lost,overdue,not yet due".split(',') {
    counts =
      both(models, model => numbers.count(number => model.standing(number).starts_with(label)))
    text.add("{label} {counts}\n")
  }

  text
}

fn every_standing(models: [Model]) -> Text {
  var text = "Observation kind due old new"
  for number, made in models[0].made {
    text.add("\n{describe_due(number, made)}")
    for model in models { text.add(" {model.standing(number)}") }
  }

  text
}

fn every_observation(models: [Model]) -> Text {
  var text = "Observation kind blocks old new"
  for number, made in models[0].made {
    text.add("\n{describe(number, made)} {models[0].fates(number)} {models[1].fates(number)}")
  }

  text
}

fn every_contact(models: [Model], steps: [Step]) -> Text {
  var text = "Contact capacity version sent acknowledged in order", number = 0
  for at, step in steps {
    heading = match step {
      :area(_) | :observe(_, _, _, _) | :resize(_, _) => continue
      :contact(capacity, _) => "{station(at)} {capacity}"
      :missed(capacity) => "{station(at)} (missed) {capacity}"
    }

    text.add("\n{heading} old {models[0].passes[number].row()}")
    text.add("\nnew {models[1].passes[number].row()}")
    number += 1
  }

  text
}

fn Pass.row(self) -> Text {
  var text = "{@sent.size} {@heard.size}", run = 0
  for at, (number, _) in @sent {
    run += 1
    is_last = at + 1 == @sent.size
    if is_last or @sent[at + 1].0 != number {
      text.add(" {run} o{number}{if is_last { "" } else { "," }}")
      run = 0
    }
  }

  text
}

fn both(models: [Model], figure: fn(Model) -> Int) -> Text {
  "{figure(models[0])} {figure(models[1])}"
}

pub fn mission_text(steps: [Step]) -> Text {
  var text = "", areas = 0, number = 0
  for at, step in steps {
    match step {
      :area(size) => {
        text.add("area a{areas} {size}\n")
        areas += 1
      }
      :observe(area, size, is_protected, within) => {
        var extras = List<Text>()
        if is_protected { extras.push("protected") }
        if within is some(count) { extras.push("within {count}") }
        if number % 2 == 1 { extras.reverse() }
        text.add("observe o{number} a{area} {size} {extras.join(" ")}\n")
        number += 1
      }
      :contact(capacity, lost) => {
        slots =
          lost.map(((first, last)) => if first == last { " {first}" } else { " {first}-{last}" })
        text.add(
          "contact {station(at)} {capacity} {if lost.is_empty() { "" } else { "lose" }}{slots.join("")}\n"
        )
      }
      :missed(capacity) => text.add("contact {station(at)} {capacity} missed\n")
      :resize(area, size) => text.add("resize a{area} {size}\n")
    }
  }

  text
}

// Some contacts share a name.
fn station(line: Int) -> Text { "c{line % 5}" }
