// glazefit GRID --classes FILE --thickness MM [--layout FILE] [--flat MM]
import cli
import io
import system
import ./schedules
import ./geometry
import ./grids { Grid }
import ./input
import ./layouts { Layout, Rectangle }
import ./report

// Reports how each glass panel of a grid sits, and flags those that are too warped to cold-bend.
// Exits with 0 if none is flagged, 1 if any is, 2 for bad input and 3 if the output was lost.
data Options {
  grid: cli.File,               // a CSV file with the columns corner, x, y and z, in mm
  classes: cli.File,            // a CSV file with the columns class, max_edge and max_warp, in mm
  thickness: report.Thickness,  // the thickness of the glass
  layout: cli.File?,            // a CSV file with the columns panel, shape and without
  flat: geometry.Warp?,         // call accepted panels flat up to this warp, and bent above it
}

Options is cli.Cli {
  grid as "GRID",
  classes as "--classes FILE",
  thickness as "--thickness MM",
  layout as "--layout FILE",
  flat as "--flat MM"
}

data BadInput { message: Text }

fn bad_input(file: cli.File, reason: Str) -> BadInput {
  BadInput { message: "{file.text()}: {reason}" }
}

fn read_text(file: cli.File) -> Text {
  claim if succeeds {
    any io.read_text(path, _) returned contents { path == file.path() and contents == result }
  }

  io.read_text(file.path()) catch e { fail BadInput { message: "{e.unquoted()}" } }
}

// A rectangle that's too large isn't this file's mistake, so that failure is left to the caller.
fn load_layout(file: cli.File, rectangle: Rectangle) -> Layout {
  claim before input.read_layout(text, read_for) {
    read_for == rectangle
      and any read_text(named) returned contents { identical(named, file) and contents == text }
  }

  claim if succeeds {
    any input.read_layout(_, _) returned given { identical(given, result) }
  }

  claim if succeeds { result.rectangle == rectangle }
  claim if fails { read_text failed _ or input.read_layout failed _ }

  input.read_layout(read_text(file), rectangle) catch e {
    match e {
      BadInput(unreadable) => fail unreadable
      layouts.TooLarge(too_large) => fail too_large
      else => fail bad_input(file, "{e}")
    }
  }
}

fn measure_files(options: Options) -> schedules.Schedule {
  // The schedule is what `measure_roof` made of the files that the engineer named.
  claim before input.read_corners(text) {
    any read_text(file) returned contents { identical(file, options.grid) and contents == text }
  }

  claim before input.read_classes(text) {
    any read_text(file) returned contents { identical(file, options.classes) and contents == text }
  }

  claim before Grid.new(points, _, _) {
    any input.read_corners(_) returned given { identical(given, points) }
  }

  // There's a layout exactly if one was named, and it's read for the grid's own rectangle.
  claim before Grid.new(points, _, layout) {
    match (options.layout, layout) {
      (some(named), some(used)) => any load_layout(file, _) returned given {
        identical(file, named)
          and identical(given, used)
          and grids.is_rectangle_of(points, used.rectangle)
      }
      (none, none) => true
      else => false
    }
  }

  claim if succeeds {
    any schedules.measure_roof(grid, size_classes) returned schedule {
      identical(schedule, result)
        and (any Grid.new(_, _, _) returned given { identical(given, grid) })
        and (any input.read_classes(_) returned given { identical(given, size_classes) })
    }
  }

  claim if fails {
    read_text failed _
      or input.read_classes failed _
      or input.read_corners failed _
      or grids.rectangle_of failed _
      or load_layout failed _
      or Grid.new failed _
      or schedules.measure_roof failed _
  }

  // Only the first mistake is reported, so moving a step changes what the engineer is told.
  // NOTES.md gives this order as a rule.
  grid_text = read_text(options.grid)
  classes_text = read_text(options.classes)
  size_classes = input.read_classes(classes_text) catch e { fail bad_input(options.classes, "{e}") }
  points = input.read_corners(grid_text) catch e { fail bad_input(options.grid, "{e}") }
  rectangle = grids.rectangle_of(points) catch e { fail bad_input(options.grid, "{e}") }

  var layout: Layout? = none
  if options.layout is some(file) {
    // Only a layout limits the rectangle's size, but it's a label in the grid that has set it.
    layout = load_layout(file, rectangle) catch layouts.TooLarge(e) {
      fail bad_input(options.grid, "{e}")
    }
  }

  // The layout says which corners are needed, so a missing one can't be told any sooner.
  grid = Grid(points, rectangle, layout) catch e { fail bad_input(options.grid, "{e}") }
  schedules.measure_roof(grid, size_classes) catch e { fail bad_input(options.grid, "{e}") }
}

// Prints the message on standard error, with any control characters escaped, and returns the code.
fn report_error(exit_code: u8, message: Str) -> u8 {
  io.report(exit_code, "glazefit: {system.unquoted_line(message)}")
}

fn main() -> u8 {
  // Nothing is printed until all of the input has been read and measured.
  claim before io.write_stdout(_) { measure_files returned _ }
  claim never uses Stdout except [io.write_stdout, cli.read, cli.report]

  // A valid command line is always acted on, and bad input exits with 2.
  claim cli.read<Options>(_, _, _, _, _) called
  claim after cli.read<Options>(_, _, _, _, _) returned _ { measure_files called }
  claim before measure_files(used) {
    any cli.read<Options>(_, _, _, _, _) returned given { identical(given, used) }
  }

  claim if measure_files failed _ { result == 2 }

  // The whole report is printed, once, and the exit code says whether it flags a panel.
  claim if io.write_stdout failed _ { result == 3 }
  claim io.write_stdout failed _ or every measure_files(used) returned schedule {
    io.printed() == report.render(schedule, used.thickness, used.flat).bytes
      and result == if schedule.flagged.is_empty() { 0 } else { 1 }
  }

  options = cli.read<Options>("glazefit", reject_repeats: true) catch e { return cli.report(e) }
  schedule = measure_files(options) catch e { return report_error(2, e.message) }
  io.write_stdout(report.render(schedule, options.thickness, options.flat)) catch e {
    return report_error(3, "the report is incomplete: {e.unquoted()}")
  }

  if schedule.flagged.is_empty() { 0 } else { 1 }
}
