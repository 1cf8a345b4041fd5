// A slow and plain model of both versions, written from README.md. An area is just a list, and
// nothing here calls the program or the C code.

pub type AreaNumber = Int where 0 <= it <= 1
pub type Few = Int where 1 <= it <= 8

pub type Step =
  | observe(area: AreaNumber, size: Few, is_protected: Bool)
  | contact(acknowledged: [Bool; 8], capacity: Few)
  | missed(capacity: Few)

// An observation's number, and a block's.
type Label = (Int, Int)

data Made { size: Int, is_protected: Bool }

type Model {
  is_new: Bool,
  area_sizes: [Few; 2],
  areas: [List<Label>; 2] = [[], []],
  made: List<Made> = [],
  delivered: Set<Label> = Set(),
  overwritten: Set<Label> = Set(),
  refused: Set<Label> = Set(),
  sent: Int = 0,
  repeated: Int = 0,
}

fn Model.observe(edit self, area: AreaNumber, size: Int, is_protected: Bool) {
  number = @made.size
  @made.push(Made { size, is_protected })
  for index in 0..size {
    if @areas[area].size == @area_sizes[area] {
      if @made[@areas[area][0].0].is_protected {
        @refused.add((number, index))
        continue
      }

      oldest = @areas[area].remove(0)
      if not @delivered.has(oldest) { @overwritten.add(oldest) }
    }

    @areas[area].push((number, index))
  }
}

fn Model.contact(edit self, acknowledged: [Bool]) {
  var queue = @areas[0] + @areas[1]
  if @is_new {
    queue.sort_by(label => {
      number = label.0
      is_damaged = count_of(@overwritten, number) + count_of(@refused, number) > 0
      (not @made[number].is_protected, is_damaged, @waiting(number), label)
    })
  }

  queue.truncate(acknowledged.size)
  var heard = Set<Label>()
  for slot, label in queue {
    if acknowledged[slot] { heard.add(label) }
  }

  @sent += queue.size
  @repeated += queue.count(label => @delivered.has(label))
  @delivered.add_all(heard)
  for edit area in @areas {
    while area.first() is some(oldest) and heard.has(oldest) { _ = area.remove(0) }
    if @is_new { area.retain(label => not heard.has(label)) }
  }
}

fn count_of(labels: Set<Label>, number: Int) -> Int { labels.count(label => label.0 == number) }

fn Model.waiting(self, number: Int) -> Int {
  (@areas[0] + @areas[1]).count(label => label.0 == number and not @delivered.has(label))
}

fn Model.is_home(self, number: Int) -> Bool { count_of(@delivered, number) == @made[number].size }

fn Model.fates(self, number: Int) -> Text {
  parts: List<Text> = [
    "{count_of(@delivered, number)} delivered",
    "{@waiting(number)} waiting",
    "{count_of(@overwritten, number)} lost (overwritten)",
    "{count_of(@refused, number)} lost (no room)",
  ]

  parts.filter(part => not part.starts_with("0 ")).join(", ")
}

fn Model.only_home(self, other: Model, title: Str, other_title: Str) -> Text {
  var rows = ""
  for number, made in @made {
    if @is_home(number) and not other.is_home(number) {
      kind = if made.is_protected { "protected" } else { "routine" }
      rows.add("o{number} {kind} {made.size} {other.fates(number)}\n")
    }
  }

  if rows == "" { return "Only the {title} version gets home: nothing\n" }
  "Only the {title} version gets home:\nobservation kind blocks in the {other_title} version\n{rows}"
}

fn played(area_sizes: [Few; 2], steps: [Step], is_new: Bool) -> Model {
  var model = Model { is_new, area_sizes }
  for step in steps {
    match step {
      :observe(area, size, is_protected) => model.observe(area, size, is_protected)
      :contact(acknowledged, capacity) => model.contact(acknowledged[..capacity])
      :missed(capacity) => model.contact(List.filled(capacity, false))
    }
  }

  model
}

// The whole report, with one space between words.
pub fn expected_report(area_sizes: [Few; 2], steps: [Step]) -> Text {
  models = [played(area_sizes, steps, false), played(area_sizes, steps, true)]
  numbers = List.filled_by(models[0].made.size, number => number)
  protected = numbers.filter(number => models[0].made[number].is_protected)
  """
    {models[1].only_home(models[0], "new", "old")}
    {models[0].only_home(models[1], "old", "new")}
    Totals old new
    observations made {both(models, model => model.made.size)}
    home {both(models, model => numbers.count(number => model.is_home(number)))}
    protected observations made {protected.size} {protected.size}
    home {both(models, model => protected.count(number => model.is_home(number)))}
    blocks recorded {both(models, model => model.made.sum(made => made.size))}
    delivered {both(models, model => model.delivered.size)}
    still waiting {both(models, model => numbers.sum(number => model.waiting(number)))}
    lost (overwritten) {both(models, model => model.overwritten.size)}
    lost (no room) {both(models, model => model.refused.size)}
    blocks sent {both(models, model => model.sent)}
    already delivered {both(models, model => model.repeated)}
    """
}

fn both(models: [Model], figure: fn(Model) -> Int) -> Text {
  "{figure(models[0])} {figure(models[1])}"
}

pub fn mission_text(area_sizes: [Few; 2], steps: [Step]) -> Text {
  var text = "area a0 {area_sizes[0]}\narea a1 {area_sizes[1]}\n", number = 0
  for step in steps {
    match step {
      :observe(area, size, is_protected) => {
        text.add("observe o{number} a{area} {size} {if is_protected { "protected" } else { "" }}\n")
        number += 1
      }
      :contact(acknowledged, capacity) => {
        var slots = ""
        for at in 0..capacity {
          if not acknowledged[at] { slots.add(" {at + 1}") }
        }

        text.add("contact c {capacity} {if slots == "" { "" } else { "lose" }}{slots}\n")
      }
      :missed(capacity) => text.add("contact c {capacity} missed\n")
    }
  }

  text
}
