// The command line as a whole, and the helpers with which any subject's tests run the real main on
// a simulated machine. sketches.tests makes the recordings.
import server/scenarios { CommandResult, run_command, write_file }
import ./sketches { file_of, recording_of, run_from, run_of, samples_of }
import ./usage { Usage, idle }

pub fn with_tool(scene: fn()) { scenarios.run(main, autostart: false, scene) }

// Saves a recording's text as `cone`, and returns what the command prints. It has to succeed. For a
// command that shouldn't, use `write_file` and `run_command`.
pub fn output_of(command: Str, file: Str) -> Text {
  write_file("cone", file)
  printed = run_command(command)
  expect printed.exit_code == 0 and printed.stderr == ""
  printed.stdout
}

test "the minimum phase length is ten samples unless it's given" with scenarios {
  with_tool(() => {
    file = file_of(recording_of(run_of("R".repeat(9) + "S".repeat(10))))
    expect not output_of("report cone", file).contains("  reading  ")
    expect output_of("report cone --min-phase 9s", file).contains("0:00:09.0  reading  ")
    expect not output_of("report cone --min-phase 9.0001s", file).contains("  reading  ")
  })
}

test "the default minimum follows the recording's interval" with scenarios {
  with_tool(() => {
    (ms, minimum) = each((50, "500ms"), (250, "2.5s"), (2000, "20s"), (60_000, "600s"))
    waits = each(9, 10)
    samples = samples_of([(waits, idle), (10, Usage { ..idle, cpu_ms: ms })], ms)
    printed = output_of("report cone", file_of(recording_of(run_from(samples), interval_ms: ms)))
    expect printed.contains("The minimum phase length is {minimum}.")
    expect printed.contains("  unexplained waiting  ") == (waits == 10)
  })
}

test "report explains what it can't read" with scenarios {
  with_tool(() => {
    write_file("mesh", "nodes 12\n")
    expect run_command("report mesh")
      == CommandResult { exit_code: 1, stderr: "chapters: mesh: line 1: this isn't a recording\n" }
    expect run_command("report x")
      == CommandResult { exit_code: 1, stderr: "chapters: x: no such file or folder\n" }
    expect run_command("report mesh --min-phase 0s").exit_code == 2
  })
}

test "--factor chooses the upgrades to bound" with scenarios {
  with_tool(() => {
    file = file_of(recording_of(run_of("Q".repeat(12))))
    expect output_of("report cone", file).contains("0:00:06.0 (50.0%)  0:00:09.0 (75.0%)")
    expect output_of("report cone --factor 1.5", file).contains("0:00:04.0 (33.3%)  0:00:12.0")
    expect run_command("report cone --factor 0.5").exit_code == 2
  })
}
