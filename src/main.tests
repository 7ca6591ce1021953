// These tests run the real main on a simulated machine.
import server/scenarios { CommandResult, run_command, write_file }
import ./generated { Choice, Spells, intervals, uneven_samples }
import ./plain_report { expect_findings, judge }
import ./run { Run }
import ./sketches {
  file_of, four_cores, older_file_of, one_thread, recording_of, repeated, run_from, run_of,
  samples_of, two_cores,
}
import ./usage { Usage, idle }

pub fn with_tool(scene: fn()) { scenarios.run(main, autostart: false, scene) }

// Saves a recording's text as `cone`, and returns what the command prints. It has to succeed. For a
// command that shouldn't, use `write_file` and `run_command`.
pub fn output_of(command: Str, file: Str) -> Text {
  write_file("cone", file)
  printed = run_command(command)
  expect printed.exit_code == 0 and printed.stderr == ""
  printed.stdout
}

test "the minimum phase length is ten samples unless it's given" with scenarios {
  with_tool(() => {
    file = file_of(recording_of(run_of("R".repeat(9) + "S".repeat(10))))
    expect not output_of("report cone", file).contains("  reading  ")
    expect output_of("report cone --min-phase 9s", file).contains("0:00:09.0  reading  ")
    expect not output_of("report cone --min-phase 9.0001s", file).contains("  reading  ")
  })
}

test "the default minimum follows the recording's interval" with scenarios {
  with_tool(() => {
    (ms, minimum) = each((50, "500ms"), (250, "2.5s"), (2000, "20s"), (60_000, "600s"))
    waits = each(9, 10)
    samples = samples_of([(waits, idle), (10, Usage { ..idle, cpu_ms: ms })], ms)
    printed = output_of("report cone", file_of(recording_of(run_from(samples), interval_ms: ms)))
    expect printed.contains("The minimum phase length is {minimum}.")
    expect printed.contains("  unexplained waiting  ") == (waits == 10)
  })
}

test "report explains what it can't read" with scenarios {
  with_tool(() => {
    write_file("mesh", "nodes 12\n")
    expect run_command("report mesh")
      == CommandResult { exit_code: 1, stderr: "chapters: mesh: line 1: this isn't a recording\n" }
    expect run_command("report x")
      == CommandResult { exit_code: 1, stderr: "chapters: x: no such file or folder\n" }
    expect run_command("report mesh --min-phase 0s").exit_code == 2
  })
}

test "--factor chooses the upgrades to bound" with scenarios {
  with_tool(() => {
    file = file_of(recording_of(run_of("Q".repeat(12))))
    expect output_of("report cone", file).contains("0:00:06.0 (50.0%)  0:00:09.0 (75.0%)")
    expect output_of("report cone --factor 1.5", file).contains("0:00:04.0 (33.3%)  0:00:12.0")
    expect run_command("report cone --factor 0.5").exit_code == 2
  })
}

test "the printed findings are those of a plain model" (
  spells: Spells,
  interval: Choice,
  minimum: Choice,
  factors: Choice,
) with scenarios {
  interval_ms = intervals[interval]
  samples = uneven_samples(spells, interval_ms)
  min_phase = interval_ms * if minimum == 0 { 10 } else { minimum * 2 - 1 }
  percents: List<Int> = if factors == 0 { [200, 400] } else { [800, 75 + factors * 25] }
  var command = "report cone"
  if minimum > 0 { command += " --min-phase {min_phase}ms" }
  if factors > 0 { command += " --factor 8 --factor {F64(percents[1]) / 100.0}" }

  with_tool(() => {
    printed = output_of(command, older_file_of(samples, 5, interval_ms, tail: ""))
    expect_findings(printed, judge(samples), min_phase, 5, percents)
  })
}

// The letters of the chart's first row.
fn phase_row(whole: Run, options: Str) -> Text {
  line = output_of("report cone {options}", file_of(recording_of(whole)))
    .lines()
    .first_where(each => each.starts_with("phase   |"))
  line?.split('|').get(1) else panic("there's no chart")
}

test "a sweep that's mostly parallel is charted as parallel, though its phases are shorter"
    with scenarios {
  round = samples_of([
    (30, Usage { ..four_cores, memory_bytes: 1_000_000_000 }),
    (30, Usage { ..four_cores, memory_bytes: 2_000_000_000 }),
    (30, Usage { ..four_cores, memory_bytes: 4_000_000_000 }),
    (40, Usage { ..one_thread, memory_bytes: 1_000_000_000 }),
  ])
  sweep = run_from(repeated(166, round))
  with_tool(() => { expect phase_row(sweep, "--min-phase 10s") == "P".repeat(60) })
}

test "a column adds up the phases of each letter, and a tie goes to the first" with scenarios {
  with_tool(() => {
    sweep = "QSSQQ".repeat(6) + "S".repeat(135) + "SWWSS".repeat(3) + "W".repeat(120)
    expect phase_row(run_of(sweep), "--min-phase 1s")
      == "P".repeat(6) + "S".repeat(30) + "W".repeat(24)
    expect phase_row(run_of("QSSQ.SQQS.RWQQWR.WSQ" + "S".repeat(280)), "--min-phase 1s")
      == "PSWR" + "S".repeat(56)
  })
}

test "a column adds up gaps of both kinds" with scenarios {
  with_tool(() => {
    gaps = run_of("R".repeat(10) + "?S?QQQQ?S???" + "Q".repeat(288))
    expect phase_row(gaps, "--min-phase 2s --from 10s") == "??" + "P".repeat(58)
  })
}

test "remarks, estimates and refusals go by the program's cores, and a part by the whole run's"
    with scenarios {
  with_tool(() => {
    samples = samples_of([
      (30, Usage { ..one_thread, allowed_cores: 16 }),
      (20, Usage { ..two_cores, allowed_cores: 4 }),
      (10, Usage { ..two_cores, allowed_cores: 2 }),
    ])
    file = file_of(recording_of(run_from(samples), cores: each(1, 64)))
    remark = "of parallel work didn't fill 4 cores. Try more threads first.\n"
    expect output_of("report cone --from 0s", file).ends_with("0:00:30.0 (50.0%) {remark}")
    expect output_of("report cone --from 50s", file).ends_with("0:00:10.0 (100.0%) {remark}")

    estimated = output_of("estimate cone --machine cores=4 --machine cores=8", file)
    expect estimated.contains("parallel work              0:00:30.0  0:00:30.0  0:00:15.0\n")
    expect estimated.ends_with(remark)
    expect run_command("estimate cone --machine cores=3").exit_code == 2
  })
}
