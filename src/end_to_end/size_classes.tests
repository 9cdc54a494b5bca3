// A panel is flagged by the limit of its size class.
import server/scenarios
import ../main { run }
import ../sample_files { class_file, grid_file, layout_file, square }
import ./answers { refusal, report_of }

test "a nanometre decides a panel's verdict, and its class" with scenarios {
  corners = [
    "A1,0,0,0", "B1,1000,0,0", "C1,2000,0,0", "D1,3000,0,0", "E1,4000,0,0", "F1,5500.499999,0,0",
    "G1,7000.999999,0,0", "A2,0,1000,0", "B2,1000,1000,12", "C2,2000,1000,0",
    "D2,3000,1000,-12.000001", "E2,4000,1000,0", "F2,5500.499999,1000,0", "G2,7000.999999,1000,0",
  ]
  expect run(grid_file(corners), layout: layout_file(["B1,open,", "D1,open,"])) == report_of(
    1,
    "4 panels of 8 mm glass: 1 flagged, 3 accepted; 2 left open",
    """
      Flagged
      panel  class  shape  edge    warp   limit   over  warp/t    yaw  pitch   roll     jig_w     jig_x     jig_y     jig_z
      C1     small  quad   1000  12.001  12.000  0.001    1.50  0.000  0.000  0.000  1.000000  0.000000  0.000000  0.000000

      Accepted
      panel  class   shape  edge    warp   limit  warp/t    yaw  pitch   roll     jig_w     jig_x     jig_y     jig_z
      A1     small   quad   1000  12.000  12.000    1.50  0.000  0.000  0.000  1.000000  0.000000  0.000000  0.000000
      E1     small   quad   1500   0.000  12.000    0.00  0.000  0.000  0.000  1.000000  0.000000  0.000000  0.000000
      F1     medium  quad   1501   0.000  20.000    0.00  0.000  0.000  0.000  1.000000  0.000000  0.000000  0.000000
      """,
  )
}

test "a panel far from the origin is flagged for a warp in its last digits" with scenarios {
  level = "999999999900"
  grid = "corner,x,y,z\nA1,0,0,{level}\nB1,1000,0,{level}\nA2,0,1000,{level}\nB2,1000,1000,999999999912.5000401"
  outcome = run(grid, class_file(["any,,12.5"]))
  expect outcome.exit_code == 1
  expect outcome.stdout.contains("A1     any    1000  12.501  12.500  0.001")
}

test "a max_edge may show three places, to suit max_warp" with scenarios {
  classes = class_file(["small,800.000,8.000", "medium#2,1500.000,12.000", "large,,30.000"])
  corners = [
    "A1,0,0,0", "B1,800,0,0", "C1,2300,0,0", "D1,3801,0,0", "A2,0,800,0", "B2,800,800,10",
    "C2,2300,800,0", "D2,3801,800,14",
  ]
  expect run(grid_file(corners), classes) == report_of(
    1,
    "3 panels of 8 mm glass: 1 flagged, 2 accepted",
    """
      Flagged
      panel  class  edge    warp  limit   over  warp/t    yaw  pitch   roll     jig_w     jig_x     jig_y     jig_z
      A1     small   800  10.000  8.000  2.000    1.25  0.000  0.000  0.000  1.000000  0.000000  0.000000  0.000000

      Accepted
      panel  class     edge    warp   limit  warp/t    yaw  pitch   roll     jig_w     jig_x     jig_y     jig_z
      B1     medium#2  1500  10.000  12.000    1.25  0.000  0.000  0.716  0.999980  0.006250  0.000000  0.000000
      C1     large     1501  14.000  30.000    1.75  0.000  0.000  0.000  1.000000  0.000000  0.000000  0.000000
      """,
  )
}

test "a max_edge of 2.000 may mean 2000, so it's refused" with scenarios {
  expect run(square, class_file(["small,1.000,12", "medium,2.000,20", "large,,30"]))
    == refusal("classes.csv: max_edge: must be a whole number, on line 2")
}

test "a class that's commented out can't accept a panel" with scenarios {
  classes = class_file(["# small,1200,20", "small,1500,12", "medium,2500,20", "large,,30"])
  expect run(square, classes) == refusal("classes.csv: class: can't begin with #, on line 2")
}

test "a max_edge of 1500.000 doesn't excuse the rest of its line" with scenarios {
  expect run(square, class_file(["small,1500.000,-1", "large,,30"]))
    == refusal("classes.csv: max_warp: must be at least 0, on line 2")
}
