import ./classes { SizeClass }
import ./rotations { Angles, JigRotation, Rotation }
import ./samples { label }

fn sample_panel(name: Str, warp: Warp) -> Panel {
  Panel {
    label: label(name),
    shape: :quad,
    longest_edge: 1200,
    class: SizeClass { name: "small", max_edge: 1500, max_warp: 10 },
    warp,
    rotation: Rotation {
      angles: Angles { yaw: 1.0, pitch: -2.0, roll: 3.0 },
      jig: JigRotation { w: 0.4, x: 0.5, y: -0.6, z: 0.7 },
    },
  }
}

test "only the flagged panels have a column for how far over they are" {
  schedule = Schedule { accepted: [sample_panel("A1", 4)], flagged: [sample_panel("AB12", 12.75)] }
  expect render(schedule, 8.5, none) == """
    2 panels of 8.5 mm glass: 1 flagged, 1 accepted
    {legend}

    Flagged
    panel  class  edge    warp   limit   over  warp/t    yaw   pitch   roll     jig_w     jig_x      jig_y     jig_z
    AB12   small  1200  12.750  10.000  2.750    1.50  1.000  -2.000  3.000  0.400000  0.500000  -0.600000  0.700000

    Accepted
    panel  class  edge   warp   limit  warp/t    yaw   pitch   roll     jig_w     jig_x      jig_y     jig_z
    A1     small  1200  4.000  10.000    0.47  1.000  -2.000  3.000  0.400000  0.500000  -0.600000  0.700000

    """
}

test "with a layout, the open places are counted even if there are none" {
  (open, written) = each((0, "0"), (1, "1"), (1200, "1,200"))
  expect render(Schedule { accepted: [sample_panel("A1", 4)], flagged: [], open }, 10, none)
    .starts_with("1 panel of 10 mm glass: 0 flagged, 1 accepted; {written} left open\n")
}

test "the flat and bent counts are written like the others" {
  accepted = List.filled(1200, sample_panel("A1", 2)) + List.filled(1001, sample_panel("B1", 2.001))
  expect summary(Schedule { accepted, flagged: [], open: 3 }, 10, max_flat: 2).lines()[0]
    == "2,201 panels of 10 mm glass: 0 flagged, 2,201 accepted (1,200 flat, 1,001 bent); 3 left open"
}

test "an empty list says so" {
  text = render(Schedule { accepted: [sample_panel("A1", 4)], flagged: [] }, 10, none)
  expect text.starts_with("1 panel of 10 mm glass: 0 flagged, 1 accepted\n")
  expect text.contains("\nFlagged\nnone\n\nAccepted\n")
}

test "zero has no sign" { expect fixed(each(-0.0, -0.0004, 0.0), 3) == "0.000" }

test "a line break in a class's name can't add a row" {
  class = SizeClass { name: "small\nB7  small", max_edge: none, max_warp: 10 }
  schedule = Schedule { accepted: [Panel { ..sample_panel("A1", 4), class }], flagged: [] }
  lines = accepted_table(schedule, 8, none).lined_up().lines()
  expect lines.map(line => line.cut(' ').0) == ["panel", "A1"]
}
