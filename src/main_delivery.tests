// Reports of what gets home, from the smallest missions to large ones.
import server/scenarios { run_command }
import ./main { expect_report, with_tool }

test "an empty mission gets every heading, and no rows" with scenarios {
  expected = """
    Only the new version gets home: nothing

    Only the old version gets home: nothing

    Totals                       old  new
    observations made              0    0
      home                         0    0
    protected observations made    0    0
      home                         0    0
    blocks recorded                0    0
      delivered                    0    0
      still waiting                0    0
      lost (overwritten)           0    0
      lost (no room)               0    0
    blocks sent                    0    0
      already delivered            0    0

    Observation  kind  blocks  old  new

    Contact  capacity  version  sent  acknowledged  in order

    Observation  kind  due  old  new
    """

  expect_report("--timing --contacts --observations", "# nothing is planned yet\n", expected)
}

test "the report says so when the versions get the same observations home" with scenarios {
  mission = each("", "area a 4\nobserve both a 2\ncontact north 2\nobserve neither a 1")
  with_tool(() => {
    expect run_command("", input: mission).stdout.starts_with(
      "Only the new version gets home: nothing\n\nOnly the old version gets home: nothing\n\nTotals"
    )
  })
}

test "the new version can turn away a protected observation that the old one keeps" with scenarios {
  mission = """
    area a 2
    area b 1
    observe first a 2 protected
    observe small b 1 protected
    contact north 2
    observe late a 2 protected
    contact south 9
    """

  expected = """
    Only the new version gets home: nothing

    Only the old version gets home:
    observation  kind       blocks  in the new version
    late         protected       2  1 delivered, 1 lost (no room)

    Totals                       old  new
    observations made              3    3
      home                         3    2
    protected observations made    3    3
      home                         3    2
    blocks recorded                5    5
      delivered                    5    4
      still waiting                0    0
      lost (overwritten)           0    0
      lost (no room)               0    1
    blocks sent                    5    4
      already delivered            0    0

    Observation  kind       blocks  old          new
    first        protected       2  2 delivered  2 delivered
    small        protected       1  1 delivered  1 delivered
    late         protected       2  2 delivered  1 delivered, 1 lost (no room)
    """

  expect_report("--observations", mission, expected)
}

test "areas of the largest size get their report" with scenarios {
  mission = """
    area a 4294967295
    area b 2
    observe x a 3
    observe y b 3
    resize b 4294967295
    observe z b 2
    resize a 4294967294
    contact north 7
    """

  expected = """
    Only the new version gets home: nothing

    Only the old version gets home: nothing

    Totals                       old  new
    observations made              3    3
      home                         2    2
    protected observations made    0    0
      home                         0    0
    blocks recorded                8    8
      delivered                    7    7
      still waiting                0    0
      lost (overwritten)           1    1
      lost (no room)               0    0
    blocks sent                    7    7
      already delivered            0    0

    Observation  kind     blocks  old                                new
    x            routine       3  3 delivered                        3 delivered
    y            routine       3  2 delivered, 1 lost (overwritten)  2 delivered, 1 lost (overwritten)
    z            routine       2  2 delivered                        2 delivered
    """

  expect_report("--observations", mission, expected)
}

test "a full area of a million blocks gets its report" with scenarios {
  mission = """
    area a 1000000
    observe survey a 600000
    observe log a 1500 protected
    observe map a 398000
    contact north 2000 lose 2 700-709 1600
    observe flood a 1200 within 2
    contact south 1000 missed
    contact east 2000 lose 1500-1510
    observe storm a 5000
    contact west 6000
    """

  expected = """
    Only the new version gets home:
    observation  kind       blocks  in the old version
    log          protected    1500  1500 waiting
    flood        routine      1200  1200 waiting
    storm        routine      5000  5000 waiting

    Only the old version gets home: nothing

    Only the new version is on time:
    observation  kind     due  in the old version
    flood        routine    3  overdue

    Only the old version is on time: nothing

    Totals                            old      new
    observations made                   5        5
      home                              0        3
    protected observations made         1        1
      home                              0        1
    blocks recorded               1005700  1005700
      delivered                      8687     9977
      still waiting                994000   994000
      lost (overwritten)             3013     1723
      lost (no room)                    0        0
    blocks sent                     11000    11000
      already delivered              2280        0
    observations with a deadline        1        1
      on time                           0        1
      late                              0        0
      lost                              0        0
      overdue                           1        0
      not yet due                       0        0

    Observation  kind       blocks  old                                                      new
    survey       routine    600000  8687 delivered, 588300 waiting, 3013 lost (overwritten)  598277 waiting, 1723 lost (overwritten)
    log          protected    1500  1500 waiting                                             1500 delivered
    map          routine    398000  398000 waiting                                           2277 delivered, 395723 waiting
    flood        routine      1200  1200 waiting                                             1200 delivered
    storm        routine      5000  5000 waiting                                             5000 delivered

    Contact         capacity  version  sent  acknowledged  in order
    north               2000  old      2000          1988  2000 survey
                              new      2000          1988  1500 log, 500 map
    south (missed)      1000  old      1000             0  1000 survey
                              new      1000             0  11 log, 989 flood
    east                2000  old      2000          1989  2000 survey
                              new      2000          1989  11 log, 1200 flood, 789 map
    west                6000  old      6000          6000  6000 survey
                              new      6000          6000  5000 storm, 1000 map

    Observation  kind       due  old      new
    survey       routine      -  lost     lost
    log          protected    -  waiting  home at contact 3 (east)
    map          routine      -  waiting  waiting
    flood        routine      3  overdue  on time at contact 3 (east)
    storm        routine      -  waiting  home at contact 4 (west)
    """

  expect_report("--observations --contacts --timing", mission, expected)
}
