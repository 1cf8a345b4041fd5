// Whole reports of missions with resizes.
import server/scenarios
import ./main { expect_report }

test "an area that grows keeps its blocks in order, and has its new room at once" with scenarios {
  mission = """
    area a 4
    observe x a 3
    contact north 2
    observe y a 3
    resize a 7
    observe z a 3
    contact south 7
    """

  expected = """
    Only the new version gets home: nothing

    Only the old version gets home: nothing

    Totals                       old  new
    observations made              3    3
      home                         3    3
    protected observations made    0    0
      home                         0    0
    blocks recorded                9    9
      delivered                    9    9
      still waiting                0    0
      lost (overwritten)           0    0
      lost (no room)               0    0
    blocks sent                    9    9
      already delivered            0    0

    Contact  capacity  version  sent  acknowledged  in order
    north           2  old         2             2  2 x
                       new         2             2  2 x
    south           7  old         7             7  1 x, 3 y, 3 z
                       new         7             7  1 x, 3 y, 3 z
    """

  expect_report("--contacts", mission, expected)
}

test "a block that was turned away stays lost when its area grows" with scenarios {
  mission = """
    area a 2
    observe log a 3 protected
    resize a 4  # a spare bank
    observe fault a 2 protected
    contact north 9
    """

  expected = """
    Only the new version gets home: nothing

    Only the old version gets home: nothing

    Totals                       old  new
    observations made              2    2
      home                         1    1
    protected observations made    2    2
      home                         1    1
    blocks recorded                5    5
      delivered                    4    4
      still waiting                0    0
      lost (overwritten)           0    0
      lost (no room)               1    1
    blocks sent                    4    4
      already delivered            0    0

    Observation  kind       blocks  old                            new
    log          protected       3  2 delivered, 1 lost (no room)  2 delivered, 1 lost (no room)
    fault        protected       2  2 delivered                    2 delivered
    """

  expect_report("--observations", mission, expected)
}

test "an area that shrinks overwrites its oldest blocks" with scenarios {
  mission = """
    area a 6
    observe x a 3
    observe y a 2
    resize a 4
    observe z a 1
    contact north 9
    """

  expected = """
    Only the new version gets home: nothing

    Only the old version gets home: nothing

    Totals                       old  new
    observations made              3    3
      home                         2    2
    protected observations made    0    0
      home                         0    0
    blocks recorded                6    6
      delivered                    4    4
      still waiting                0    0
      lost (overwritten)           2    2
      lost (no room)               0    0
    blocks sent                    4    4
      already delivered            0    0

    Observation  kind     blocks  old                                new
    x            routine       3  1 delivered, 2 lost (overwritten)  1 delivered, 2 lost (overwritten)
    y            routine       2  2 delivered                        2 delivered
    z            routine       1  1 delivered                        1 delivered

    Contact  capacity  version  sent  acknowledged  in order
    north           9  old         4             4  1 x, 2 y, 1 z
                       new         4             4  1 z, 2 y, 1 x
    """

  expect_report("--observations --contacts", mission, expected)
}

test "the same resize can cost the versions different blocks" with scenarios {
  mission = """
    area a 6
    observe x a 4
    contact north 4 lose 1
    observe y a 2
    resize a 3
    contact south 3
    """

  expected = """
    Only the new version gets home:
    observation  kind     blocks  in the old version
    x            routine       4  3 delivered, 1 lost (overwritten)

    Only the old version gets home: nothing

    Totals                       old  new
    observations made              2    2
      home                         1    2
    protected observations made    0    0
      home                         0    0
    blocks recorded                6    6
      delivered                    5    6
      still waiting                0    0
      lost (overwritten)           1    0
      lost (no room)               0    0
    blocks sent                    7    7
      already delivered            1    0

    Observation  kind     blocks  old                                new
    x            routine       4  3 delivered, 1 lost (overwritten)  4 delivered
    y            routine       2  2 delivered                        2 delivered

    Contact  capacity  version  sent  acknowledged  in order
    north           4  old         4             3  4 x
                       new         4             3  4 x
    south           3  old         3             3  1 x, 2 y
                       new         3             3  1 x, 2 y
    """

  expect_report("--observations --contacts", mission, expected)
}

test "a resize that takes only a delivered protected block loses nothing" with scenarios {
  mission = """
    area a 4
    observe log a 2 protected
    observe survey a 2
    contact north 2 lose 1
    contact south 1
    resize a 2
    contact east 2
    """

  expected = """
    Only the new version gets home: nothing

    Only the old version gets home: nothing

    Totals                       old  new
    observations made              2    2
      home                         2    2
    protected observations made    1    1
      home                         1    1
    blocks recorded                4    4
      delivered                    4    4
      still waiting                0    0
      lost (overwritten)           0    0
      lost (no room)               0    0
    blocks sent                    5    5
      already delivered            0    0

    Observation  kind       blocks  old          new
    log          protected       2  2 delivered  2 delivered
    survey       routine         2  2 delivered  2 delivered
    """

  expect_report("--observations", mission, expected)
}

test "a resize changes no other area, and moves no deadline" with scenarios {
  mission = """
    area a 4
    area b 4
    observe flood a 3 within 1
    observe survey b 4 within 1
    resize a 2
    resize b 4
    resize a 9
    contact north 4
    contact south 4
    """

  expected = """
    Only the new version gets home: nothing

    Only the old version gets home: nothing

    Only the new version is on time:
    observation  kind     due  in the old version
    survey       routine    1  late at contact 2 (south)

    Only the old version is on time: nothing

    Totals                        old  new
    observations made               2    2
      home                          1    1
    protected observations made     0    0
      home                          0    0
    blocks recorded                 7    7
      delivered                     6    6
      still waiting                 0    0
      lost (overwritten)            1    1
      lost (no room)                0    0
    blocks sent                     6    6
      already delivered             0    0
    observations with a deadline    2    2
      on time                       0    1
      late                          1    0
      lost                          1    1
      overdue                       0    0
      not yet due                   0    0

    Contact  capacity  version  sent  acknowledged  in order
    north           4  old         4             4  2 flood, 2 survey
                       new         4             4  4 survey
    south           4  old         2             2  2 survey
                       new         2             2  2 flood

    Observation  kind     due  old                        new
    flood        routine    1  lost                       lost
    survey       routine    1  late at contact 2 (south)  on time at contact 1 (north)
    """

  expect_report("--timing --contacts", mission, expected)
}

test "a resize may come before any observation, or after the last contact" with scenarios {
  mission = """
    area a 9
    resize a 5
    observe x a 2
    observe y a 3
    contact north 5 missed
    resize a 1
    """

  expected = """
    Only the new version gets home: nothing

    Only the old version gets home: nothing

    Totals                       old  new
    observations made              2    2
      home                         0    0
    protected observations made    0    0
      home                         0    0
    blocks recorded                5    5
      delivered                    0    0
      still waiting                1    1
      lost (overwritten)           4    4
      lost (no room)               0    0
    blocks sent                    5    5
      already delivered            0    0

    Observation  kind     blocks  old                              new
    x            routine       2  2 lost (overwritten)             2 lost (overwritten)
    y            routine       3  1 waiting, 2 lost (overwritten)  1 waiting, 2 lost (overwritten)
    """

  expect_report("--observations", mission, expected)
}

test "the report says when protected blocks keep an area over its size" with scenarios {
  mission = """
    area a 5
    observe fault a 5 protected
    resize a 1
    contact north 5
    """

  expected = """
    Only the new version gets home: nothing

    Only the old version gets home: nothing

    Protected blocks keep an area over its size:
    area  line  size  old holds  new holds
    a        3     1          5          5

    Totals                       old  new
    observations made              1    1
      home                         1    1
    protected observations made    1    1
      home                         1    1
    blocks recorded                5    5
      delivered                    5    5
      still waiting                0    0
      lost (overwritten)           0    0
      lost (no room)               0    0
    blocks sent                    5    5
      already delivered            0    0
    """

  expect_report("", mission, expected)
}

test "each resize that leaves an area overfull has a row, even if it already was" with scenarios {
  mission = """
    # a bank fails in stages
    area health 12

    observe fault health 6 protected within 2
    observe survey health 3
    contact north 4 lose 1
    resize health 3
    resize health 2
    observe late health 1
    resize health 2
    contact south 3
    resize health 1
    """

  expected = """
    Only the new version gets home: nothing

    Only the old version gets home: nothing

    Only the new version is on time: nothing

    Only the old version is on time: nothing

    Protected blocks keep an area over its size:
    area    line  size  old holds  new holds
    health     8     2          3          3
    health    10     2          3          3

    Totals                        old  new
    observations made               3    3
      home                          1    1
    protected observations made     1    1
      home                          1    1
    blocks recorded                10   10
      delivered                     6    6
      still waiting                 0    0
      lost (overwritten)            3    3
      lost (no room)                1    1
    blocks sent                     7    7
      already delivered             0    0
    observations with a deadline    1    1
      on time                       1    1
      late                          0    0
      lost                          0    0
      overdue                       0    0
      not yet due                   0    0

    Observation  kind       blocks  old                   new
    fault        protected       6  6 delivered           6 delivered
    survey       routine         3  3 lost (overwritten)  3 lost (overwritten)
    late         routine         1  1 lost (no room)      1 lost (no room)

    Observation  kind       due  old                           new
    fault        protected    2  on time at contact 2 (south)  on time at contact 2 (south)
    survey       routine      -  lost                          lost
    late         routine      -  lost                          lost
    """

  expect_report("--observations --timing", mission, expected)
}

test "an area that's overfull in either version has a row" with scenarios {
  mission = """
    area a 4
    area b 4
    observe big a 4 protected
    observe small b 3 protected
    contact north 4
    resize b 2
    resize a 1
    contact south 9
    """

  expected = """
    Only the new version gets home: nothing

    Only the old version gets home: nothing

    Protected blocks keep an area over its size:
    area  line  size  old holds  new holds
    b        6     2          3          0
    a        7     1          0          3

    Totals                       old  new
    observations made              2    2
      home                         2    2
    protected observations made    2    2
      home                         2    2
    blocks recorded                7    7
      delivered                    7    7
      still waiting                0    0
      lost (overwritten)           0    0
      lost (no room)               0    0
    blocks sent                    7    7
      already delivered            0    0

    Contact  capacity  version  sent  acknowledged  in order
    north           4  old         4             4  4 big
                       new         4             4  3 small, 1 big
    south           9  old         3             3  3 small
                       new         3             3  3 big
    """

  expect_report("--contacts", mission, expected)
}
