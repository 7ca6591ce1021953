// These tests run the real main on a simulated machine.
import server/scenarios { CommandResult, run_command, write_file }
import ./sketches { file_of, recording_of, run_of }

fn with_tool(scene: fn()) { scenarios.run(main, autostart: false, scene) }

test "the minimum phase length is ten samples unless it's given" with scenarios {
  with_tool(() => {
    write_file("cone", file_of(recording_of(run_of("R".repeat(9) + "S".repeat(10)))))
    by_default = run_command("report cone")
    expect by_default.exit_code == 0 and not by_default.stdout.contains("  reading  ")
    expect run_command("report cone --min-phase 9s").stdout.contains("0:00:09.0  reading  ")
    expect not run_command("report cone --min-phase 9.0001s").stdout.contains("  reading  ")
  })
}

test "report explains what it can't read" with scenarios {
  with_tool(() => {
    write_file("mesh", "nodes 12\n")
    expect run_command("report mesh")
      == CommandResult { exit_code: 1, stderr: "chapters: mesh: line 1: this isn't a recording\n" }
    expect run_command("report x")
      == CommandResult { exit_code: 1, stderr: "chapters: x: no such file or folder\n" }
    expect run_command("report mesh --min-phase 0s").exit_code == 2
  })
}

test "--factor chooses the upgrades to bound" with scenarios {
  with_tool(() => {
    write_file("cone", file_of(recording_of(run_of("Q".repeat(12)))))
    expect run_command("report cone").stdout.contains("0:00:06.0 (50.0%)  0:00:09.0 (75.0%)")
    expect run_command("report cone --factor 1.5").stdout.contains("0:00:04.0 (33.3%)  0:00:12.0")
    expect run_command("report cone --factor 0.5").exit_code == 2
  })
}
