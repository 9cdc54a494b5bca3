// These tests run the real main on a simulated machine.
import server/scenarios { CommandResult, run_command, start_command, write_file }

const example_roof: [u8] = embed "../example/roof.csv"
const example_classes: [u8] = embed "../example/classes.csv"
const example_report: [u8] = embed "../example/report.txt"
const usual_arguments = "roof.csv --classes classes.csv --thickness 8"

fn with_example(scene: fn()) {
  scenarios.run(main, autostart: false, () => {
    write_file("roof.csv", example_roof)
    write_file("classes.csv", example_classes)
    scene()
  })
}

fn refusal(message: Str) -> CommandResult {
  CommandResult { exit_code: 2, stderr: "glazefit: {message}\n" }
}

test "the example has flagged panels, and exits with 1" with scenarios {
  with_example(() => {
    expect run_command(usual_arguments)
      == CommandResult { exit_code: 1, stdout: example_report.utf8_lossy() }
  })
}

test "a roof with no flagged panel exits with 0" with scenarios {
  with_example(() => {
    write_file("classes.csv", "class,max_edge,max_warp\nany,,35.053\n")
    run = run_command(usual_arguments)
    expect run.exit_code == 0
    expect run.stdout.starts_with("6 panels of 8 mm glass: 0 flagged, 6 accepted\n")
  })
}

test "a bad command line is refused" with scenarios {
  with_example(() => {
    expect run_command("roof.csv --classes classes.csv")
      == refusal("--thickness is needed (see --help)")
    expect run_command("roof.csv --classes classes.csv --thickness 0")
      == refusal("--thickness must be more than 0 (see --help)")
    expect run_command("wall.csv --classes classes.csv --thickness 8")
      == refusal("wall.csv: no such file or folder")
  })
}

test "a mistake names its file, and gives no report" with scenarios {
  with_example(() => {
    // Only the last panel is at fault.
    write_file("roof.csv", example_roof.replace("C3,2400,2400,6734.8", "C3,2400,1200,6567.7"))
    expect run_command(usual_arguments)
      == refusal("roof.csv: panel C2 has no plane, because its first three corners are on one line")

    write_file("roof.csv", example_roof.replace("D3", "E3"))
    expect run_command(usual_arguments) == refusal("roof.csv: corner E1 is missing")

    write_file("classes.csv", "class,max_edge,max_warp\nsmall,1500,12\n")
    expect run_command(usual_arguments) == refusal(
      "classes.csv: class small is the last, so leave its max_edge blank: every length needs a class"
    )
  })
}

test "a reader that goes away is reported as lost output" with scenarios {
  with_example(() => {
    process = start_command(usual_arguments)
    process.close_output()
    expect process.wait_for_exit(1m) == 3
  })
}
