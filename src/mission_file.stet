// Reads a mission from its text. README.md describes the format.
import ./mission { Area, Contact, Count, Mission, Name, Observation, Resize, Slots, is_invisible }

pub data Mistake { line_number: Int, message: Text }

type BadLine { message: Text }

type Reader {
  mission: Mission = Mission {},
  area_positions: Map<Text, Size> = Map(),
  observation_names: Set<Text> = Set(),
}
  claim @mission.has_its_areas()
  claim every _, position in @area_positions { position < @mission.areas.size }

pub fn parse(contents: [u8]) -> Mission {
  claim if succeeds { result.has_its_areas() }

  var reader = Reader {}, line_number = 0
  for line in (contents.strip_prefix(byte_order_mark) else contents).split('\n') {
    line_number += 1
    reader.read_line(line, line_number) catch e { fail Mistake { line_number, message: e.message } }
  }

  reader.mission
}

const byte_order_mark: [u8] = [0xef, 0xbb, 0xbf]

fn Reader.read_line(edit self, line: [u8], line_number: Int) {
  text = line.utf8() else fail BadLine { message: "the line isn't UTF-8" }

  // An editor may show a new line there, which a comment would swallow.
  if text.trim().chars.any(char => is_line_break(char)) {
    fail BadLine { message: "a line has to end with LF or CR LF" }
  }

  words = text.words().list()
  comment_at = words.find_where(word => word.starts_with("#")) else words.size
  if comment_at == 0 { return }

  operands = words[1..comment_at]
  match words[0] {
    "area" => @read_area(operands)
    "observe" => @read_observation(operands)
    "contact" => @mission.events.push(:contact(parse_contact(operands)))
    "resize" => @read_resize(operands, line_number)
    else => fail BadLine {
      message: "expected area, observe, contact or resize, but found {words[0]}",
    }
  }
}

fn is_line_break(char: Char) -> Bool {
  char is '\r' | '\u{b}' | '\u{c}' | '\u{85}' | '\u{2028}' | '\u{2029}'
}

fn Reader.read_area(edit self, words: [Str]) {
  [name, size] = words else fail BadLine { message: "expected: area NAME BLOCKS" }
  if @area_positions.has(name) {
    fail BadLine { message: "there's already an area named {name}" }
  }

  @mission.areas.push(Area { name: parse_name(name), size: parse_count(size) })
  @area_positions[name] = @mission.areas.size - 1
}

fn Reader.read_observation(edit self, words: [Str]) {
  (is_protected, deadline): (Bool, Str?) = match words {
    [_, _, _] => (false, none)
    [_, _, _, "protected"] => (true, none)
    [_, _, _, "within", count] => (false, count)
    [_, _, _, "within", count, "protected"] | [_, _, _, "protected", "within", count] =>
      (true, count)
    else => fail BadLine { message: "expected: observe NAME AREA BLOCKS [protected] [within N]" }
  }

  name = parse_name(words[0])
  if @observation_names.has(name) {
    fail BadLine { message: "there's already an observation named {name}" }
  }

  observation = Observation {
    name,
    area: @area_named(words[1]),
    size: parse_count(words[2]),
    is_protected,
    within: deadline.map(word => parse_count(word)),
  }

  @observation_names.add(name)
  @mission.events.push(:observe(observation))
}

fn Reader.read_resize(edit self, words: [Str], line_number: Int) {
  [area, size] = words else fail BadLine { message: "expected: resize AREA BLOCKS" }
  resize = Resize { area: @area_named(area), size: parse_count(size), line_number }
  @mission.events.push(:resize(resize))
}

fn Reader.area_named(self, name: Str) -> Size {
  refuse_invisible(name)
  @area_positions.get(name)
    else fail BadLine { message: "no area named {name} comes before this line" }
}

fn parse_contact(words: [Str]) -> Contact {
  match words {
    [name, capacity] => Contact { name: parse_name(name), capacity: parse_number(capacity, 0) }
    [name, capacity, "missed"] => Contact {
      name: parse_name(name),
      capacity: parse_number(capacity, 0),
      is_missed: true,
    }
    [name, capacity, "lose", _, ..] => {
      slot_count = parse_number(capacity, 0)
      Contact {
        name: parse_name(name),
        capacity: slot_count,
        lost: words[3..].map(word => parse_slots(word, slot_count)),
      }
    }
    else => fail BadLine { message: "expected: contact NAME CAPACITY [missed | lose SLOTS...]" }
  }
}

fn parse_name(word: Str) -> Name {
  refuse_invisible(word)
  Name.of(word)
    else fail BadLine { message: "a name can't have a control character or a direction mark" }
}

fn refuse_invisible(name: Str) {
  if name.chars.any(char => is_invisible(char)) {
    fail BadLine { message: "a name can't have an invisible character" }
  }
}

// Reads one slot, such as 4, or a range, such as 4-7.
fn parse_slots(word: Str, capacity: u32) -> Slots {
  (from, to) = word.cut('-')
  if from.parse_digits(10) is some(first)
      and (to else from).parse_digits(10) is some(last)
      and 1 <= first <= last <= capacity {
    return Slots { first: Count(first), last: Count(last) }
  }

  fail BadLine {
    message: "expected a slot or a rising range from 1 to {capacity}, but found {word}",
  }
}

fn parse_count(word: Str) -> Count { Count(parse_number(word, 1)) }

fn parse_number(word: Str, lowest: u32) -> u32 {
  if word.parse_digits(10) is some(number) and lowest <= number <= u32.max_value() {
    return u32(number)
  }

  fail BadLine { message: "expected a number from {lowest} to {u32.max_value()}, but found {word}" }
}
