import ./mission { Name }

test "a table shows a name as it was written, whichever characters it has" {
  var every_allowed = ""
  for code in 0..=0x10ffff {
    if Char.of(u32(code)) is some(char) and Name.of("{char}") is some(name) {
      every_allowed.add(name)
    }
  }

  expect every_allowed.char_count() > 1_000_000
  is_unchanged = unicode.format_table([[every_allowed]], []) == "{every_allowed}\n"
  expect is_unchanged
}
