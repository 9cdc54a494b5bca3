// A panel that has no plane, or isn't convex, refuses the grid.
import server/scenarios
import ../main { run }
import ../sample_files { grid_file, layout_file }
import ./answers { no_plane, not_convex }

// No plane

test "a grid in metres is refused" with scenarios {
  expect run(grid_file(["A1,0,0,0", "B1,1.2,0,0", "A2,0,1.2,0", "B2,1.2,1.2,0.015"]))
    == no_plane("A1")
}

test "three corners that miss a line only by rounding are refused" with scenarios {
  expect run(grid_file([
    "A1,0,0,0", "B1,1000,0,333.333333", "A2,-500,0,-166.666667", "B2,0,1000,0",
  ])) == no_plane("A1")
}

test "a corner may be exactly 10 mm from the line through two others, and no less" with scenarios {
  outcome = run(grid_file(["A1,600,-10,0", "B1,1200,0,0", "A2,0,0,0", "B2,600,1000,5"]))
  expect outcome.exit_code == 0
  expect outcome.stdout.ends_with(
    "A1     small  1166  5.000  12.000    0.63  0.955  0.000  0.000  0.999965  0.000000  0.000000  0.008332\n"
  )

  expect run(grid_file(["A1,0,0,0", "B1,1200,0,0", "A2,600,9.999999,0", "B2,1800,9.999999,0"]))
    == no_plane("A1")
}

test "a dome's crown may be its last row, but not its first" with scenarios {
  outcome = run(grid_file(["A1,0,0,0", "B1,1400,0,0", "A2,700,1000,300", "B2,699.999,1000,300"]))
  expect outcome.exit_code == 0
  expect outcome.stdout.ends_with(
    "A1     small  1400  0.000  12.000    0.00  0.000  0.000  16.699  0.989400  0.145213  0.000000  0.000000\n"
  )

  expect run(grid_file(["A2,0,0,0", "B2,1400,0,0", "A1,700,1000,300", "B1,699.999,1000,300"]))
    == no_plane("A1")
}

test "a triangle needs a plane of its own three corners" with scenarios {
  corners = ["A1,0,0,0", "B1,1200,0,0", "A2,0,1200,0", "B2,1200,5,0"]
  expect run(grid_file(corners), layout: layout_file(["A1,triangle,A2"])) == no_plane("A1")
}

// Not convex

test "swapped labels can't move a flagged panel into a looser class" with scenarios {
  expect run(grid_file(["A1,0,0,0", "B1,1200,0,0", "A2,0,1200,0", "B2,1200,1200,15"])).exit_code
    == 1
  expect run(grid_file(["A1,0,0,0", "B1,1200,0,0", "B2,0,1200,0", "A2,1200,1200,15"]))
    == not_convex("A1")
}

test "a fourth corner may be exactly 10 mm past a line, and no more" with scenarios {
  outcome = run(grid_file(["A1,0,0,0", "B1,1200,0,0", "A2,0,900,0", "B2,594,442,15"]))
  expect outcome.exit_code == 1
  expect outcome.stdout.contains(
    "A1     small  1200  15.000  12.000  3.000    1.88  0.000  0.000  0.000  1.000000  0.000000  0.000000  0.000000\n"
  )

  first_row = "A1,0,0,0\nB1,1200,0,0\nC1,2400,0,0"
  expect run(grid_file([first_row, "A2,0,1200,0", "B2,1200,1200,0", "C2,1189.999999,2400,0"]))
    == not_convex("B1")
}
