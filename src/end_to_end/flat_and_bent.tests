// With --flat, each accepted panel is called flat or bent.
import server/scenarios
import ../main { run }
import ../sample_files { grid_file, layout_file }
import ./answers { refusal, report_of }

test "--flat marks and counts the accepted panels, and not the flagged" with scenarios {
  corners = [
    "A1,0,0,0", "B1,1200,0,0", "C1,2400,0,0", "D1,4200,0,0", "A2,0,1000,0", "B2,1200,1000,1.5",
    "C2,2400,1000,8", "D2,4200,1000,8", "A3,0,2000,0", "B3,1200,2000,1.5", "C3,2400,2000,22",
    "D3,4200,2000,37",
  ]
  expect run(grid_file(corners), options: "--flat 2") == report_of(
    1,
    "6 panels of 8 mm glass: 1 flagged, 5 accepted (3 flat, 2 bent)",
    """
      Flagged
      panel  class  edge    warp   limit   over  warp/t    yaw   pitch   roll     jig_w     jig_x      jig_y     jig_z
      B2     small  1200  14.000  12.000  2.000    1.75  0.000  -0.310  0.000  0.999996  0.000000  -0.002708  0.000000

      Accepted
      panel  class   fit   edge    warp   limit  warp/t    yaw   pitch   roll     jig_w     jig_x      jig_y     jig_z
      A1     small   flat  1200   1.500  12.000    0.19  0.000   0.000  0.000  1.000000  0.000000   0.000000  0.000000
      B1     small   bent  1200   6.500  12.000    0.81  0.000   0.000  0.086  1.000000  0.000750   0.000000  0.000000
      C1     medium  flat  1800   0.000  20.000    0.00  0.000   0.000  0.458  0.999992  0.004000   0.000000  0.000000
      A2     small   flat  1200   0.000  12.000    0.00  0.000  -0.072  0.000  1.000000  0.000000  -0.000625  0.000000
      C2     medium  bent  1800  14.999  20.000    1.87  0.000   0.000  0.802  0.999976  0.006999   0.000000  0.000000
      """,
  )
}

test "flat and bent are counted even if no panel is accepted" with scenarios {
  corners = ["A1,0,0,0", "B1,1000,0,0", "A2,0,1000,0", "B2,1000,1000,16"]
  expect run(grid_file(corners), options: "--flat 2") == report_of(
    1,
    "1 panel of 8 mm glass: 1 flagged, 0 accepted (0 flat, 0 bent)",
    """
      Flagged
      panel  class  edge    warp   limit   over  warp/t    yaw  pitch   roll     jig_w     jig_x     jig_y     jig_z
      A1     small  1000  16.000  12.000  4.000    2.00  0.000  0.000  0.000  1.000000  0.000000  0.000000  0.000000

      Accepted
      none
      """,
  )
}

test "--flat can't accept a panel that's over its class's limit" with scenarios {
  // A1 has a warp of 12.002, and B1 has 12.
  corners = [
    "A1,0,0,0", "B1,1000,0,0", "C1,2000,0,0", "A2,0,1000,12.002", "B2,1000,1000,0",
    "C2,2000,1000,12",
  ]
  outcome = run(grid_file(corners), options: "--flat {each("12.002", "15", "1000000")}")
  expect outcome.exit_code == 1
  expect outcome.stdout.starts_with(
    "2 panels of 8 mm glass: 1 flagged, 1 accepted (1 flat, 0 bent)\n"
  )
  expect outcome.stdout.contains("\nA1     small  1000  12.002  12.000  0.002  ")
}

test "exactly MM is flat on either side of the plane, and open places come last" with scenarios {
  corners = [
    "A1,0,0,0", "B1,1000,0,0", "C1,2000,0,0", "D1,3000,0,0", "E1,4000,0,0", "F1,5000,0,0",
    "G1,6000,0,0", "H1,7000,0,0", "A2,0,1000,0", "B2,1000,1000,1.25", "C2,2000,1000,0",
    "D2,3000,1000,1.250001", "E2,4000,1000,0", "F2,5000,1000,-1.25", "G2,6000,1000,0",
    "H2,7000,1000,-1.250001",
  ]
  expect run(
    grid_file(corners),
    layout: layout_file(["B1,open,", "D1,open,", "F1,open,"]),
    options: "--flat 1.25",
  )
    == report_of(
      0,
      "4 panels of 8 mm glass: 0 flagged, 4 accepted (2 flat, 2 bent); 3 left open",
      """
        Flagged
        none

        Accepted
        panel  class  shape  fit   edge   warp   limit  warp/t    yaw  pitch   roll     jig_w     jig_x     jig_y     jig_z
        A1     small  quad   flat  1000  1.250  12.000    0.16  0.000  0.000  0.000  1.000000  0.000000  0.000000  0.000000
        C1     small  quad   bent  1000  1.251  12.000    0.16  0.000  0.000  0.000  1.000000  0.000000  0.000000  0.000000
        E1     small  quad   flat  1000  1.250  12.000    0.16  0.000  0.000  0.000  1.000000  0.000000  0.000000  0.000000
        G1     small  quad   bent  1000  1.251  12.000    0.16  0.000  0.000  0.000  1.000000  0.000000  0.000000  0.000000
        """,
    )
}

test "with --flat 0, a triangle is flat and a nanometre of warp is bent" with scenarios {
  corners = [
    "A1,0,0,0", "B1,1000,0,0", "C1,2000,0,0", "D1,3000,0,0", "A2,0,1000,0", "B2,1000,1000,0",
    "C2,2000,1000,0.000001", "D2,3000,1000,300",
  ]
  expect run(grid_file(corners), layout: layout_file(["C1,triangle,D1"]), options: "--flat 0")
    == report_of(
      0,
      "3 panels of 8 mm glass: 0 flagged, 3 accepted (2 flat, 1 bent); 0 left open",
      """
        Flagged
        none

        Accepted
        panel  class  shape     fit   edge   warp   limit  warp/t    yaw    pitch   roll     jig_w     jig_x      jig_y     jig_z
        A1     small  quad      flat  1000  0.000  12.000    0.00  0.000    0.000  0.000  1.000000  0.000000   0.000000  0.000000
        B1     small  quad      bent  1000  0.001  12.000    0.00  0.000    0.000  0.000  1.000000  0.000000   0.000000  0.000000
        C1     small  triangle  flat  1446  0.000  12.000    0.00  0.000  -16.699  0.000  0.989400  0.000000  -0.145213  0.000000
        """,
    )
}

test "--flat goes with a layout, in columns past Z" with scenarios {
  corners = [
    "Z1,0,0,0", "AA1,1000,0,0", "AB1,2000,0,0", "Z2,0,1000,14", "AA2,1000,1000,0",
    "AB2,2000,1000,10", "AC2,3200,1000,10",
  ]
  layout = layout_file(["A1:Y1,open,", "AB1,triangle,AC1"])
  expect run(grid_file(corners), layout: layout, options: "--flat 20") == report_of(
    1,
    "3 panels of 8 mm glass: 1 flagged, 2 accepted (2 flat, 0 bent); 25 left open",
    """
      Flagged
      panel  class  shape  edge    warp   limit   over  warp/t    yaw  pitch   roll     jig_w     jig_x     jig_y     jig_z
      Z1     small  quad   1000  13.999  12.000  1.999    1.75  0.000  0.000  0.802  0.999976  0.006999  0.000000  0.000000

      Accepted
      panel  class   shape     fit   edge    warp   limit  warp/t    yaw  pitch   roll     jig_w     jig_x     jig_y     jig_z
      AA1    small   quad      flat  1000  10.000  12.000    1.25  0.000  0.000  0.000  1.000000  0.000000  0.000000  0.000000
      AB1    medium  triangle  flat  1562   0.000  20.000    0.00  0.000  0.000  0.573  0.999988  0.005000  0.000000  0.000000
      """,
  )
}

test "a sloping panel is flat by its distance from its plane, and not its height" with scenarios {
  corners = ["A1,0,0,0", "B1,1000,0,0", "A2,0,800,600", "B2,1000,800,602.5"]
  expect run(grid_file(corners), options: "--flat 2") == report_of(
    0,
    "1 panel of 8 mm glass: 0 flagged, 1 accepted (1 flat, 0 bent)",
    """
      Flagged
      none

      Accepted
      panel  class  fit   edge   warp   limit  warp/t    yaw  pitch    roll     jig_w     jig_x     jig_y     jig_z
      A1     small  flat  1002  2.000  12.000    0.25  0.000  0.000  36.870  0.948683  0.316228  0.000000  0.000000
      """,
  )
}

test "--flat is 0 or more, with up to three decimal places" with scenarios {
  corners = ["A1,0,0,0", "B1,1000,0,0", "A2,0,1000,0", "B2,1000,1000,0"]
  expect run(grid_file(corners), options: "--flat {each("-1", "-0.001")}")
    == refusal("--flat must be at least 0 (see --help)")
  expect run(
    grid_file(corners),
    options: "--flat={each("1.0005", "-0.0001", "2mm", "1,5", "nan", "")}",
  ) == refusal("--flat has to be a number with at most 3 decimal places (see --help)")
  expect run(grid_file(corners), options: "--flat")
    == refusal("--flat needs a value after it: MM (see --help)")
}
