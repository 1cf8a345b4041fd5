// Whole reports of missions with deadlines, and of `--timing`.
import server/scenarios
import ./main { expect_report }

test "deadlines are reported without any option" with scenarios {
  mission = """
    area a 9
    observe wide a 4 within 1
    observe narrow a 2 within 1
    contact north 4
    contact south 4
    """

  expected = """
    Only the new version gets home: nothing

    Only the old version gets home: nothing

    Only the new version is on time:
    observation  kind     due  in the old version
    narrow       routine    1  late at contact 2 (south)

    Only the old version is on time:
    observation  kind     due  in the new version
    wide         routine    1  late at contact 2 (south)

    Totals                        old  new
    observations made               2    2
      home                          2    2
    protected observations made     0    0
      home                          0    0
    blocks recorded                 6    6
      delivered                     6    6
      still waiting                 0    0
      lost (overwritten)            0    0
      lost (no room)                0    0
    blocks sent                     6    6
      already delivered             0    0
    observations with a deadline    2    2
      on time                       1    1
      late                          1    1
      lost                          0    0
      overdue                       0    0
      not yet due                   0    0
    """

  expect_report("", mission, expected)
}

test "a deadline gets a large observation home ahead of smaller ones" with scenarios {
  mission = """
    area a 20
    observe tiny a 1
    observe survey a 3
    observe flood a 5 within 2
    contact north 3
    contact south 3
    contact north 9
    """

  expected = """
    Only the new version gets home: nothing

    Only the old version gets home: nothing

    Only the new version is on time:
    observation  kind     due  in the old version
    flood        routine    2  late at contact 3 (north)

    Only the old version is on time: nothing

    Totals                        old  new
    observations made               3    3
      home                          3    3
    protected observations made     0    0
      home                          0    0
    blocks recorded                 9    9
      delivered                     9    9
      still waiting                 0    0
      lost (overwritten)            0    0
      lost (no room)                0    0
    blocks sent                     9    9
      already delivered             0    0
    observations with a deadline    1    1
      on time                       0    1
      late                          1    0
      lost                          0    0
      overdue                       0    0
      not yet due                   0    0

    Contact  capacity  version  sent  acknowledged  in order
    north           3  old         3             3  1 tiny, 2 survey
                       new         3             3  3 flood
    south           3  old         3             3  1 survey, 2 flood
                       new         3             3  2 flood, 1 tiny
    north           9  old         3             3  3 flood
                       new         3             3  3 survey

    Observation  kind     due  old                        new
    tiny         routine    -  home at contact 1 (north)  home at contact 2 (south)
    survey       routine    -  home at contact 2 (south)  home at contact 3 (north)
    flood        routine    2  late at contact 3 (north)  on time at contact 2 (south)
    """

  expect_report("--timing --contacts", mission, expected)
}

test "an observation that won't fit in its due contact gives way" with scenarios {
  mission = """
    area a 30
    observe later a 1 within 3
    observe big a 4 within 1
    observe fits a 2 within 1
    observe plain a 2
    observe log a 1 protected
    observe fault a 2 within 2 protected
    contact north 8
    observe fresh a 1
    contact south 4
    """

  expected = """
    Only the new version gets home:
    observation  kind     blocks  in the old version
    fresh        routine       1  1 waiting

    Only the old version gets home:
    observation  kind     blocks  in the new version
    big          routine       4  3 delivered, 1 waiting

    Only the new version is on time: nothing

    Only the old version is on time:
    observation  kind     due  in the new version
    big          routine    1  overdue

    Totals                        old  new
    observations made               7    7
      home                          6    6
    protected observations made     2    2
      home                          2    2
    blocks recorded                13   13
      delivered                    12   12
      still waiting                 1    1
      lost (overwritten)            0    0
      lost (no room)                0    0
    blocks sent                    12   12
      already delivered             0    0
    observations with a deadline    4    4
      on time                       4    3
      late                          0    0
      lost                          0    0
      overdue                       0    1
      not yet due                   0    0

    Contact  capacity  version  sent  acknowledged  in order
    north           8  old         8             8  1 later, 4 big, 2 fits, 1 plain
                       new         8             8  2 fault, 1 log, 2 fits, 1 later, 2 plain
    south           4  old         4             4  1 plain, 1 log, 2 fault
                       new         4             4  1 fresh, 3 big

    Observation  kind       due  old                           new
    later        routine      3  on time at contact 1 (north)  on time at contact 1 (north)
    big          routine      1  on time at contact 1 (north)  overdue
    fits         routine      1  on time at contact 1 (north)  on time at contact 1 (north)
    plain        routine      -  home at contact 2 (south)     home at contact 1 (north)
    log          protected    -  home at contact 2 (south)     home at contact 1 (north)
    fault        protected    2  on time at contact 2 (south)  on time at contact 1 (north)
    fresh        routine      -  waiting                       home at contact 2 (south)
    """

  expect_report("--contacts --timing", mission, expected)
}

test "a protected observation that can't get home still goes before an urgent one" with scenarios {
  mission = """
    area science 2
    area health 2
    observe flood science 2 within 1
    observe log health 3 protected
    contact north 2
    """

  expected = """
    Only the new version gets home: nothing

    Only the old version gets home:
    observation  kind     blocks  in the new version
    flood        routine       2  2 waiting

    Only the new version is on time: nothing

    Only the old version is on time:
    observation  kind     due  in the new version
    flood        routine    1  overdue

    Totals                        old  new
    observations made               2    2
      home                          1    0
    protected observations made     1    1
      home                          0    0
    blocks recorded                 5    5
      delivered                     2    2
      still waiting                 2    2
      lost (overwritten)            0    0
      lost (no room)                1    1
    blocks sent                     2    2
      already delivered             0    0
    observations with a deadline    1    1
      on time                       1    0
      late                          0    0
      lost                          0    0
      overdue                       0    1
      not yet due                   0    0

    Contact  capacity  version  sent  acknowledged  in order
    north           2  old         2             2  2 flood
                       new         2             2  2 log
    """

  expect_report("--contacts", mission, expected)
}

test "missed and empty contacts count toward a deadline, which may be past the mission's end"
    with scenarios {
  mission = """
    area a 9
    observe first a 1 within 3
    observe second a 2 protected within 3
    contact north 5 missed
    contact south 0
    contact east 3 lose 1
    contact west 3
    observe far a 1 within 4294967295
    observe spare a 1
    """

  expected = """
    Only the new version gets home: nothing

    Only the old version gets home: nothing

    Only the new version is on time:
    observation  kind     due  in the old version
    first        routine    3  late at contact 4 (west)

    Only the old version is on time:
    observation  kind       due  in the new version
    second       protected    3  late at contact 4 (west)

    Totals                        old  new
    observations made               4    4
      home                          2    2
    protected observations made     1    1
      home                          1    1
    blocks recorded                 5    5
      delivered                     3    3
      still waiting                 2    2
      lost (overwritten)            0    0
      lost (no room)                0    0
    blocks sent                     9    7
      already delivered             2    0
    observations with a deadline    3    3
      on time                       1    1
      late                          1    1
      lost                          0    0
      overdue                       0    0
      not yet due                   1    1

    Observation  kind              due  old                          new
    first        routine             3  late at contact 4 (west)     on time at contact 3 (east)
    second       protected           3  on time at contact 3 (east)  late at contact 4 (west)
    far          routine    4294967299  not yet due                  not yet due
    spare        routine             -  waiting                      waiting
    """

  expect_report("--timing", mission, expected)
}

test "--timing works without deadlines" with scenarios {
  mission = """
    area a 4
    observe x a 3
    observe y a 1
    contact north 3
    observe z a 2
    contact south 1
    """

  expected = """
    Only the new version gets home: nothing

    Only the old version gets home: nothing

    Totals                       old  new
    observations made              3    3
      home                         2    2
    protected observations made    0    0
      home                         0    0
    blocks recorded                6    6
      delivered                    4    4
      still waiting                2    2
      lost (overwritten)           0    0
      lost (no room)               0    0
    blocks sent                    4    4
      already delivered            0    0

    Observation  kind     due  old                        new
    x            routine    -  home at contact 1 (north)  home at contact 2 (south)
    y            routine    -  home at contact 2 (south)  home at contact 1 (north)
    z            routine    -  waiting                    waiting
    """

  expect_report("--timing", mission, expected)
}

test "with every option, the timing table comes last" with scenarios {
  mission = """
    area a 3
    area b 9
    observe torn a 3 within 2
    observe over a 1
    observe twin-1 b 2 within 3
    observe twin-2 b 2 within 3
    observe soon b 3 within 2
    observe short b 1 within 3
    contact north 9
    """

  expected = """
    Only the new version gets home:
    observation  kind     blocks  in the old version
    soon         routine       3  2 delivered, 1 waiting
    short        routine       1  1 waiting

    Only the old version gets home: nothing

    Only the new version is on time:
    observation  kind     due  in the old version
    soon         routine    2  not yet due
    short        routine    3  not yet due

    Only the old version is on time: nothing

    Totals                        old  new
    observations made               6    6
      home                          3    5
    protected observations made     0    0
      home                          0    0
    blocks recorded                12   12
      delivered                     9    9
      still waiting                 2    2
      lost (overwritten)            1    1
      lost (no room)                0    0
    blocks sent                     9    9
      already delivered             0    0
    observations with a deadline    5    5
      on time                       2    4
      late                          0    0
      lost                          1    1
      overdue                       0    0
      not yet due                   2    0

    Observation  kind     blocks  old                                new
    torn         routine       3  2 delivered, 1 lost (overwritten)  2 waiting, 1 lost (overwritten)
    over         routine       1  1 delivered                        1 delivered
    twin-1       routine       2  2 delivered                        2 delivered
    twin-2       routine       2  2 delivered                        2 delivered
    soon         routine       3  2 delivered, 1 waiting             3 delivered
    short        routine       1  1 waiting                          1 delivered

    Contact  capacity  version  sent  acknowledged  in order
    north           9  old         9             9  2 torn, 1 over, 2 twin-1, 2 twin-2, 2 soon
                       new         9             9  3 soon, 1 short, 2 twin-1, 2 twin-2, 1 over

    Observation  kind     due  old                           new
    torn         routine    2  lost                          lost
    over         routine    -  home at contact 1 (north)     home at contact 1 (north)
    twin-1       routine    3  on time at contact 1 (north)  on time at contact 1 (north)
    twin-2       routine    3  on time at contact 1 (north)  on time at contact 1 (north)
    soon         routine    2  not yet due                   on time at contact 1 (north)
    short        routine    3  not yet due                   on time at contact 1 (north)
    """

  expect_report("--observations --contacts --timing", mission, expected)
}
