import server/scenarios { run_command }
import ./generated { Streak, run_of_streaks }
import ./main { output_of, with_tool }
import ./sketches { file_of, one_thread, recording_of, run_from, run_of, samples_of, two_cores }

test "a recording reads back" (header: Header, streaks: List<Streak>, ending: Ending?) {
  saved = Recording { header, run: run_of_streaks(streaks), ending }
  expect parse(file_of(saved)) == saved
}

test "one that's cut anywhere after its header keeps each complete sample" {
  whole = recording_of(run_of("R?P"))
  file = file_of(whole)
  for size in file.find_or_end('\n') + 1..file.size {
    for tail in ["", "\u{0}\u{0}" + file] {
      cut = parse(file[..size] + tail)
      expect cut.run.slices == whole.run.slices[..file[..size].count("\n") - 1]
      expect cut.ending is none
    }
  }
}

test "damage is reported with its line" {
  lines = file_of(recording_of(run_of("SS"))).lines().map(line => "{line}\n")
  expect parse("") fails Damaged { line_number: 1, .. }
  expect parse(lines[1]) fails Damaged { line_number: 1, problem: "this isn't a recording" }
  expect parse(lines[0] + lines[0]) fails Damaged { line_number: 2, .. }
  expect parse(lines[0] + lines[1] + lines[1]) fails Damaged { line_number: 3, .. }
  expect parse(lines[0] + lines[3] + lines[1]) fails Damaged { line_number: 3, .. }
  expect parse(lines[0] + lines[1].replace(":0", ":-1")) fails Damaged { line_number: 2, .. }
}

test "remarks, estimates and refusals go by the program's cores, and a part by the whole run's"
    with scenarios {
  with_tool(() => {
    samples = samples_of([
      (30, Usage { ..one_thread, allowed_cores: 16 }),
      (20, Usage { ..two_cores, allowed_cores: 4 }),
      (10, Usage { ..two_cores, allowed_cores: 2 }),
    ])
    file = file_of(recording_of(run_from(samples), cores: each(1, 64)))
    remark = "of parallel work didn't fill 4 cores. Try more threads first.\n"
    expect output_of("report cone --from 0s", file).ends_with("0:00:30.0 (50.0%) {remark}")
    expect output_of("report cone --from 50s", file).ends_with("0:00:10.0 (100.0%) {remark}")

    estimated = output_of("estimate cone --machine cores=4 --machine cores=8", file)
    expect estimated.contains("parallel work              0:00:30.0  0:00:30.0  0:00:15.0\n")
    expect estimated.ends_with(remark)
    expect run_command("estimate cone --machine cores=3").exit_code == 2
  })
}
