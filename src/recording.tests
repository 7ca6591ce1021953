import server/scenarios { run_command }
import ./generated { Streak, run_of_streaks }
import ./main { output_of, with_tool }
import ./sketches {
  file_of, four_cores, older_file_of, one_thread, recording_of, run_from, run_of, samples_of,
  torn_line, two_cores,
}

test "a recording reads back" (header: Header, streaks: List<Streak>, ending: Ending?) {
  saved = Recording { header, run: run_of_streaks(streaks), ending }
  expect parse(file_of(saved)) == saved
}

test "one that's cut anywhere after its header keeps each complete sample" {
  whole = recording_of(run_of("R?P"))
  file = file_of(whole)
  for size in file.find_or_end('\n') + 1..file.size {
    for tail in ["", "\u{0}\u{0}" + file] {
      cut = parse(file[..size] + tail)
      expect cut.run.slices == whole.run.slices[..file[..size].count("\n") - 1]
      expect cut.ending is none
    }
  }
}

test "a zero byte in the first sample leaves none, though whole lines follow" with scenarios {
  with_tool(() => {
    file = older_file_of(samples_of([(3, one_thread)]))
    cut = file.replace(file.lines()[1] + "\n", torn_line + "\u{0}".repeat(4))
    expect output_of("report cone", cut) == """
      solver
      Started 2027-01-01T00:00:00Z, and the recording breaks off after 0:00:00.0.
      Sampled every 1s. The minimum phase length is 10s.
      No samples were taken.

      """
  })
}

test "damage is reported with its line" {
  lines = file_of(recording_of(run_of("SS"))).lines().map(line => "{line}\n")
  expect parse("") fails Damaged { line_number: 1, .. }
  expect parse(lines[1]) fails Damaged { line_number: 1, problem: "this isn't a recording" }
  expect parse(lines[0] + lines[0]) fails Damaged { line_number: 2, .. }
  expect parse(lines[0] + lines[1] + lines[1]) fails Damaged { line_number: 3, .. }
  expect parse(lines[0] + lines[3] + lines[1]) fails Damaged { line_number: 3, .. }
  expect parse(lines[0] + lines[1].replace(":0", ":-1")) fails Damaged { line_number: 2, .. }
}

test "remarks, estimates and refusals go by the program's cores, and a part by the whole run's"
    with scenarios {
  with_tool(() => {
    samples = samples_of([
      (30, Usage { ..one_thread, allowed_cores: 16 }),
      (20, Usage { ..two_cores, allowed_cores: 4 }),
      (10, Usage { ..two_cores, allowed_cores: 2 }),
    ])
    file = file_of(recording_of(run_from(samples), cores: each(1, 64)))
    remark = "of parallel work didn't fill 4 cores. Try more threads first.\n"
    expect output_of("report cone --from 0s", file).ends_with("0:00:30.0 (50.0%) {remark}")
    expect output_of("report cone --from 50s", file).ends_with("0:00:10.0 (100.0%) {remark}")

    estimated = output_of("estimate cone --machine cores=4 --machine cores=8", file)
    expect estimated.contains("parallel work              0:00:30.0  0:00:30.0  0:00:15.0\n")
    expect estimated.ends_with(remark)
    expect run_command("estimate cone --machine cores=3").exit_code == 2
  })
}

test "an estimate goes by the larger of two counts of cores that held for as long" with scenarios {
  with_tool(() => {
    samples = samples_of([
      (30, Usage { ..one_thread, allowed_cores: 16 }),
      (20, Usage { ..two_cores, queued_ms: 6000, allowed_cores: 2 }),
      (20, Usage { ..four_cores, queued_ms: 4000, allowed_cores: 4 }),
    ])
    file = file_of(Recording { ..recording_of(run_from(samples), cores: 32), ending: :ended })
    expect output_of("estimate cone --machine cores=4 --machine cores=16", file) == """
      solver cone.mesh
      Started 1970-01-01T00:00:00Z, and ended after 0:01:10.0.
      Sampled every 1s. The minimum phase length is 10s.

      Time spent                  recorded    cores=4   cores=16
      reading                    0:00:00.0  0:00:00.0  0:00:00.0
      single-threaded work       0:00:30.0  0:00:30.0  0:00:30.0
      parallel work              0:00:40.0  0:00:40.0  0:00:10.0
      writing                    0:00:00.0  0:00:00.0  0:00:00.0
      unexplained waiting        0:00:00.0  0:00:00.0  0:00:00.0
      gaps                       0:00:00.0  0:00:00.0  0:00:00.0
      run with more threads      0:01:10.0  0:01:10.0  0:00:40.0
      run with the same threads  0:01:10.0  0:01:10.0  0:00:45.0

      With more threads, cores=16 could save the most: 0:00:30.0 (42.9%).
      With the same threads, cores=16 could save the most: 0:00:25.0 (35.7%).

      """
  })
}
