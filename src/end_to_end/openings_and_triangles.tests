// A layout opens some places, and makes triangles of others.
import server/scenarios
import ../main { run }
import ../sample_files { grid_file, layout_file, strip }
import ./answers { refusal, report_of }

// README.md's ragged roof.
const ragged = [
  "C1,2400,0,300", "D1,3600,0,330", "B2,1200,1200,180", "C2,2400,1200,340", "D2,3600,1200,380",
  "B3,1200,2400,200", "C3,2400,2400,375", "D3,3600,2400,420", "B4,1200,3600,230",
  "C4,2400,3600,400", "D4,3600,3600,470",
]

// Reports

test "an opening has no row, and is counted in the summary" with scenarios {
  expect run(grid_file(strip), layout: layout_file(["B1,open,"])) == report_of(
    0,
    "2 panels of 8 mm glass: 0 flagged, 2 accepted; 1 left open",
    """
      Flagged
      none

      Accepted
      panel  class  shape  edge   warp   limit  warp/t    yaw   pitch   roll     jig_w     jig_x      jig_y      jig_z
      A1     small  quad   1205  7.966  12.000    1.00  0.000  -4.764  2.378  0.998921  0.020730  -0.041550   0.000862
      C1     small  quad   1204  9.959  12.000    1.24  0.000   2.386  4.665  0.998955  0.040688   0.020803  -0.000847
      """,
  )
}

test "a ragged roof needs no corners where it has no glass" with scenarios {
  expect run(grid_file(ragged), layout: layout_file(["A1:A3,open,", "B1,triangle,B1"]))
    == report_of(
      1,
      "6 panels of 8 mm glass: 2 flagged, 4 accepted; 3 left open",
      """
        Flagged
        panel  class  shape  edge    warp   limit    over  warp/t    yaw   pitch   roll     jig_w     jig_x      jig_y     jig_z
        B2     small  quad   1213  14.867  12.000   2.867    1.86  0.000  -7.595  0.946  0.997771  0.008241  -0.066225  0.000547
        C3     small  quad   1202  24.978  12.000  12.978    3.12  0.000  -2.148  1.193  0.999770  0.010406  -0.018739  0.000195

        Accepted
        panel  class   shape     edge   warp   limit  warp/t    yaw   pitch   roll     jig_w     jig_x      jig_y     jig_z
        B1     medium  triangle  1701  0.000  20.000    0.00  0.000  -7.595  1.892  0.997669  0.016477  -0.066218  0.001094
        C1     small   quad      1201  9.992  12.000    1.25  0.000  -1.432  1.909  0.999783  0.016653  -0.012495  0.000208
        C2     small   quad      1201  4.996  12.000    0.62  0.000  -1.909  1.670  0.999755  0.014569  -0.016658  0.000243
        B3     small   quad      1213  4.947  12.000    0.62  0.000  -8.297  1.417  0.997304  0.012334  -0.072337  0.000895
        """,
    )
}

test "a triangle may be without any of its place's corners" with scenarios {
  corners = ["B1,1200,0,0", "A2,0,1200,0", "B2,1200,1200,400", "C2,3600,1200,0", "B3,1200,2100,0"]
  layout = ["A1,triangle,A1", "B1,triangle,C1", "A2,triangle,A3", "B2,triangle,C3"]
  expect run(grid_file(corners), layout: layout_file(layout)) == report_of(
    0,
    "4 panels of 8 mm glass: 0 flagged, 4 accepted; 0 left open",
    """
      Flagged
      none

      Accepted
      panel  class   shape     edge   warp   limit  warp/t    yaw    pitch     roll     jig_w      jig_x      jig_y      jig_z
      A1     medium  triangle  1697  0.000  20.000    0.00  0.000  -18.435   17.548  0.975536   0.150571  -0.158308   0.024434
      B1     large   triangle  2683  0.000  30.000    0.00  0.000    9.462   18.201  0.984048   0.157626   0.081442  -0.013046
      A2     small   triangle  1500  0.000  12.000    0.00  0.000  -18.435  -22.862  0.967508  -0.195629  -0.157005  -0.031746
      B2     large   triangle  2563  0.000  30.000    0.00  0.000    9.462  -23.673  0.975403  -0.204417   0.080727   0.016918
      """,
  )
}

test "a dome's crown may be its first row, as a block of triangles" with scenarios {
  corners = [
    "A1,0,0,900", "B1,0,0,900", "C1,0,0,900", "A2,0,1400,700", "B2,700,1212,700",
    "C2,1212,700,700", "A3,0,2600,200", "B3,1300,2252,200", "C3,2252,1300,225",
  ]
  expect run(grid_file(corners), layout: layout_file(["A1:B1,triangle,B1"])) == report_of(
    1,
    "4 panels of 8 mm glass: 1 flagged, 3 accepted; 0 left open",
    """
      Flagged
      panel  class  shape  edge    warp   limit    over  warp/t      yaw  pitch     roll     jig_w      jig_x     jig_y      jig_z
      B2     small  quad   1347  22.958  12.000  10.958    2.87  -45.000  0.000  -23.324  0.904808  -0.186750  0.077354  -0.374784

      Accepted
      panel  class  shape     edge   warp   limit  warp/t      yaw  pitch     roll     jig_w      jig_x     jig_y      jig_z
      A1     small  triangle  1414  0.000  12.000    0.00  -15.033  0.000   -8.414  0.988736  -0.072731  0.009597  -0.130461
      B1     small  triangle  1414  0.000  12.000    0.00  -45.000  0.000   -8.415  0.921390  -0.067782  0.028076  -0.381652
      A2     small  quad      1346  0.438  12.000    0.05  -15.033  0.000  -23.337  0.970919  -0.200510  0.026457  -0.128111
      """,
  )
}

// Refusals

test "a corner that a pane uses is never taken for an opening" with scenarios {
  expect run(grid_file(ragged[..10]), layout: layout_file(["A1:A3,open,", "B1,triangle,B1"]))
    == refusal("roof.csv: corner D4 is missing")
}

test "a corner that no pane uses still needs a valid line" with scenarios {
  expect run(grid_file(["A1,0,0,?"] + strip[1..]), layout: layout_file(["A1,open,"]))
    == refusal(`roof.csv: "?" isn't a number of millimetres from -1e12 to 1e12, on line 2`)
}

test "a place can't be listed again, even with the same shape" with scenarios {
  expect run(grid_file(ragged), layout: layout_file(["A1:A3,open,", "B1,triangle,B1", "A2,open,"]))
    == refusal("layout.csv: place A2 is listed twice, on line 4")
}

test "a mistake in the layout names its file" with scenarios {
  expect run(grid_file(strip), layout: layout_file(["C1:D1,open,"]))
    == refusal("layout.csv: place D1 is outside the grid, on line 2")
  expect run(grid_file(strip), layout: layout_file(["A1:C1,open,"]))
    == refusal("layout.csv: every place is open, which leaves no glass")
  expect run(grid_file(strip), options: "--layout plan.csv")
    == refusal("plan.csv: no such file or folder")
}

test "with a layout, a mistyped label is refused before any place is opened" with scenarios {
  corners = strip[..] + ["D3333335,0,0,0"]
  expect run(grid_file(corners), layout: layout_file(["A2:C3333334,open,", "A1,round,"]))
    == refusal(
      "roof.csv: the rectangle from A1 to D3333335 has over 10,000,000 places, so look for a mistyped label"
    )
  expect run(grid_file(corners)) == refusal("roof.csv: corner A3 is missing")
}
