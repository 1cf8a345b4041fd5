import ./mission_file { parse }
import ./replay { Version }

// Both versions have to leave the first observation with this standing.
fn expect_standing(lines: Str, expected: Standing) {
  ledger = replay.run(parse("area a 2\n{lines}"), each(Version.all)).ledger
  expect standing(ledger.accounts[0], ledger.contacts) == expected
}

test "an observation is on time until its due contact ends" {
  (contacts, expected) = each(
    ("contact c 2", Standing.on_time),
    ("contact c 1\ncontact c 1\ncontact c 1", Standing.on_time),
    ("contact c 2 missed\ncontact c 1\ncontact c 1", Standing.late),
    ("contact c 1", Standing.not_yet_due),
    ("contact c 1\ncontact c 0", Standing.overdue),
  )
  expect_standing("observe x a 2 within 2\n{contacts}", expected)
}

test "an observation without a deadline is home or waiting" {
  expect_standing("observe x a 2\ncontact c 2", :home)
  expect_standing("observe x a 2\ncontact c 2 lose 2", :waiting)
}

test "an observation that has lost a block is lost, whenever it's due" {
  expect_standing("observe x a 3 {each("", "within 1", "within 2 protected")}\ncontact c 9", :lost)
}
