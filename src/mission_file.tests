import ./model { Step }

const sample = """
  # A comment, and a blank line.

  area science 8
  area health 2  # This area is small.
  observe aurora#1 health 3 protected
  observe clouds science 4294967295
  contact north 0
  contact south 5 missed
  contact north 9 lose 7-9 2
  resize health 4294967295
  resize science 1
  """

test "every kind of line is read" {
  lost: List<Slots> = [Slots { first: 7, last: 9 }, Slots { first: 2, last: 2 }]
  expect parse(sample) == Mission {
    areas: [Area { name: "science", size: 8 }, Area { name: "health", size: 2 }],
    events: [
      :observe(Observation { name: "aurora#1", area: 1, size: 3, is_protected: true }),
      :observe(Observation { name: "clouds", area: 0, size: 4294967295, is_protected: false }),
      :contact(Contact { name: "north", capacity: 0 }),
      :contact(Contact { name: "south", capacity: 5, is_missed: true }),
      :contact(Contact { name: "north", capacity: 9, lost }),
      :resize(Resize { area: 1, size: 4294967295, line_number: 10 }),
      :resize(Resize { area: 0, size: 1, line_number: 11 }),
    ],
  }
}

test "a deadline comes before or after `protected`" {
  within = Count(each(1, 4294967295))
  (ending, is_protected) = each(
    ("within {within}", false),
    ("within {within} protected", true),
    ("protected within {within}", true),
  )
  expect parse("area a 1\nobserve x a 2 {ending}").observations()
    == [Observation { name: "x", area: 0, size: 2, is_protected, within }]
}

test "`within` and `protected` can still be names" {
  expect parse("area within 1\nobserve protected within 2").observations()
    == [Observation { name: "protected", area: 0, size: 2, is_protected: false }]
}

test "a file from Windows reads the same" {
  expect parse(concat([byte_order_mark, sample.replace("\n", "\r\n")])) == parse(sample)
}

const stray_break = "a line has to end with LF or CR LF"

test "a file whose lines end with CR alone isn't taken for one long comment" {
  expect parse(sample.replace("\n", "\r")) fails Mistake { line_number: 1, message: stray_break }
}

// Besides LF, Unicode says that each of these ends a line, so an editor may show it that way.
const other_breaks: List<Text> = ["\r", "\u{b}", "\u{c}", "\u{85}", "\u{2028}", "\u{2029}"]

test "every line is read or reported, however it ends" (steps: List<Step>, pick: u8) {
  lines = model.mission_text(model.valid(steps + [Step.area(1), Step.missed(1)], 8)).lines()
  at = pick % (lines.size - 1)
  head = lines[..at + 1].join("\n") + each("", " # a comment")
  tail = lines[at + 1..].join("\n")
  for ending in ["\n", "\r\n", "\r\r\n", "\n\u{c}"] {
    expect parse(head + ending + tail) == parse(lines.join("\n"))
  }

  for ending in other_breaks {
    expect parse(head + ending + tail) fails Mistake { line_number: at + 1, message: stray_break }
  }
}

test "an empty file is an empty mission" { expect parse("") == Mission {} }

fn expect_mistake(line: [u8], message: Str) {
  contents = concat(["area a 4\nobserve first a 1\n", line])
  expect parse(contents) fails Mistake { line_number: 3, message }
}

test "a line of the wrong shape is refused" {
  expect_mistake([0xff], "the line isn't UTF-8")
  expect_mistake("pass x 1", "expected area, observe, contact or resize, but found pass")
  expect_mistake(each("area", "area b", "area b 1 2"), "expected: area NAME BLOCKS")
  expect_mistake(each("resize", "resize a", "resize a 1 2"), "expected: resize AREA BLOCKS")
  expect_mistake(
    each("observe x a", "observe x a 1 protect", "observe x a 1 protected now"),
    "expected: observe NAME AREA BLOCKS [protected] [within N]",
  )
  expect_mistake(
    each("contact x", "contact x 1 lose", "contact x 1 missed lose 1"),
    "expected: contact NAME CAPACITY [missed | lose SLOTS...]",
  )
}

test "a deadline that's incomplete, repeated or out of place is refused" {
  ending = each(
    "1 within",
    "1 within #2",
    "1 protected within",
    "1 within protected 2",
    "1 within 2 3",
    "1 within 2 within 2",
    "1 within 2 protected within 2",
    "1 protected within 2 protected",
    "within 2 1",
  )
  expect_mistake(
    "observe x a {ending}",
    "expected: observe NAME AREA BLOCKS [protected] [within N]",
  )
}

test "a name that's repeated or unknown is refused" {
  expect_mistake("area a 1", "there's already an area named a")
  expect_mistake("observe first a 1", "there's already an observation named first")
  expect_mistake("observe x b 1\narea b 1", "no area named b comes before this line")
  expect_mistake("resize b 1\narea b 1", "no area named b comes before this line")
}

test "a name that the report couldn't show is refused" {
  name = each("x\u{0}", "\u{1b}[2Jx", "x\u{200f}", "\u{202e}x")
  expect_mistake(
    each(
      "area {name} 1",
      "observe {name} a 1",
      "contact {name} 1",
      "contact {name} 1 missed",
      "contact {name} 1 lose 1",
    ),
    "a name can't have a control character or a direction mark",
  )
}

const invisible: List<Text> = ["\u{ad}", "\u{200b}", "\u{2060}", "\u{feff}"]

test "an invisible character is refused anywhere in a name, wherever a line has one" {
  name = each("%", "%a", "a%", "a%b", "first%", "a\u{200f}%").replace("%", each(invisible))
  expect_mistake(
    each(
      "area {name} 1",
      "observe {name} a 1",
      "observe x {name} 1 protected within 2",
      "resize {name} 1",
      "contact {name} 1",
      "contact {name} 1 missed",
      "contact {name} 1 lose 1",
    ),
    "a name can't have an invisible character",
  )
}

test "an invisible character gets by only in a comment" (steps: List<Step>, pick: u16) {
  text = model.mission_text(model.valid(steps + [Step.area(1)], 8))
  char = each(invisible)
  expect parse(text.replace("\n", " #{char} a{char}\n")) == parse(text)

  // At the very start, it could be a byte order mark.
  at = 1 + pick % text.size
  line_number = 1 + text[..at].count("\n")
  expect parse("{text[..at]}{char}{text[at..]}") fails Mistake { line_number, .. }
}

test "a size or a deadline out of range is refused" {
  size = each("0", "-1", "1.5", "4294967296", "99999999999999999999")
  expect_mistake(
    each("area b {size}", "resize a {size}", "observe x a {size}", "observe x a 1 within {size}"),
    "expected a number from 1 to 4294967295, but found {size}",
  )
}

test "a slot that the contact doesn't have is refused" {
  slots = each("0", "6", "4-6", "3-2", "-2", "2-", "1,2", "1-2-3")
  expect_mistake(
    "contact x 5 lose 1 {slots}",
    "expected a slot or a rising range from 1 to 5, but found {slots}",
  )
}
