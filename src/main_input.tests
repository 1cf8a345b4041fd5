// What the command makes of a mission's text. mission_file.tests tries each kind of line.
import server/scenarios { CommandResult, run_command, write_file }
import ./main { expect_report, with_tool }

test "a file may have CR LF, an area after a contact, and lost slots in any order" with scenarios {
  mission = """
    # from a file
    area a 6
    observe x a 5
    contact north 6 lose 4-5 2 3-4
    area b 2
    observe y b 2
    contact north 4 lose 4
    """

  expected = """
    Only the new version gets home:
    observation  kind     blocks  in the old version
    y            routine       2  2 waiting

    Only the old version gets home: nothing

    Totals                       old  new
    observations made              2    2
      home                         0    1
    protected observations made    0    0
      home                         0    0
    blocks recorded                7    7
      delivered                    4    4
      still waiting                3    3
      lost (overwritten)           0    0
      lost (no room)               0    0
    blocks sent                    9    9
      already delivered            0    0

    Contact  capacity  version  sent  acknowledged  in order
    north           6  old         5             1  5 x
                       new         5             1  5 x
    north           4  old         4             3  4 x
                       new         4             3  2 y, 2 x
    """

  with_tool(() => {
    write_file("plan.txt", "{mission}\n".replace("\n", "\r\n"))
    expect run_command("--contacts plan.txt") == CommandResult { stdout: "{expected}\n" }
  })
}

test "a lost slot that the contact doesn't have is a mistake at its line" with scenarios {
  with_tool(() => {
    mission = "area a 4\nobserve x a 4\ncontact north 3 lose 2-4\n"
    expect run_command("", input: mission) == CommandResult {
      exit_code: 1,
      stderr: "onboard: line 3: expected a slot or a rising range from 1 to 3, but found 2-4\n",
    }
  })
}

test "a wrong deadline is a mistake at its line" with scenarios {
  with_tool(() => {
    expect run_command("", input: "area a 4\nobserve x a 2 within 0\n") == CommandResult {
      exit_code: 1,
      stderr: "onboard: line 2: expected a number from 1 to 4294967295, but found 0\n",
    }

    twice = "area a 4\nobserve within a 1 within 1\nobserve x a 2 within 1 within 2\n"
    expect run_command("", input: twice) == CommandResult {
      exit_code: 1,
      stderr: "onboard: line 3: expected: observe NAME AREA BLOCKS [protected] [within N]\n",
    }
  })
}

test "a wrong resize is a mistake at its line" with scenarios {
  with_tool(() => {
    expect run_command("", input: "area a 4\nresize b 2\narea b 4\n") == CommandResult {
      exit_code: 1,
      stderr: "onboard: line 2: no area named b comes before this line\n",
    }

    expect run_command("", input: "area a 4\nresize a 2\nresize a 0\n") == CommandResult {
      exit_code: 1,
      stderr: "onboard: line 3: expected a number from 1 to 4294967295, but found 0\n",
    }
  })
}

// The first observation gets home in both versions, and the second only in the new one.
test "the report doesn't give one observation another's name" with scenarios {
  mission = """
    area a 3
    observe flare a 1
    contact north 1
    observe dust a 2
    observe flare\u{200e} a 1
    contact south 1
    """

  with_tool(() => {
    expect run_command("", input: mission) == CommandResult {
      exit_code: 1,
      stderr: "onboard: line 5: a name can't have a control character or a direction mark\n",
    }
  })
}

// The second name has a Cyrillic letter.
test "names that only look alike are different" with scenarios {
  mission = """
    area a 9
    observe storm a 2
    observe st\u{43e}rm a 1
    contact north 2
    """

  expected = """
    Only the new version gets home:
    observation  kind     blocks  in the old version
    st\u{43e}rm        routine       1  1 waiting

    Only the old version gets home:
    observation  kind     blocks  in the new version
    storm        routine       2  1 delivered, 1 waiting

    Totals                       old  new
    observations made              2    2
      home                         1    1
    protected observations made    0    0
      home                         0    0
    blocks recorded                3    3
      delivered                    2    2
      still waiting                1    1
      lost (overwritten)           0    0
      lost (no room)               0    0
    blocks sent                    2    2
      already delivered            0    0
    """

  expect_report("", mission, expected)
}

test "a name with an invisible character is a mistake at its line" with scenarios {
  line = each("observe storm\u{200b} a 1\ncontact north 2", "contact nor\u{ad}th 2")
  with_tool(() => {
    expect run_command("", input: "area a 9\nobserve storm a 2\n{line}\n") == CommandResult {
      exit_code: 1,
      stderr: "onboard: line 3: a name can't have an invisible character\n",
    }
  })
}

test "a comment may have invisible characters, and a mission a byte order mark" with scenarios {
  mission = """
    \u{feff}area a 9  # pasted\u{200b} from\u{ad} a\u{2060} plan\u{feff}
    observe storm a 2
    contact north 2
    """

  expected = """
    Only the new version gets home: nothing

    Only the old version gets home: nothing

    Totals                       old  new
    observations made              1    1
      home                         1    1
    protected observations made    0    0
      home                         0    0
    blocks recorded                2    2
      delivered                    2    2
      still waiting                0    0
      lost (overwritten)           0    0
      lost (no room)               0    0
    blocks sent                    2    2
      already delivered            0    0

    Observation  kind     blocks  old          new
    storm        routine       2  2 delivered  2 delivered
    """

  expect_report("--observations", mission, expected)
}
