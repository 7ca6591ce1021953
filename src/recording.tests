import ./generated { Streak, run_of_streaks }
import ./sketches { file_of, recording_of, run_of }

test "a recording reads back" (header: Header, streaks: List<Streak>, ending: Ending?) {
  saved = Recording { header, run: run_of_streaks(streaks), ending }
  expect parse(file_of(saved)) == saved
}

test "one that's cut anywhere after its header keeps each complete sample" {
  whole = recording_of(run_of("R?P"))
  file = file_of(whole)
  for size in file.find_or_end('\n') + 1..file.size {
    for tail in ["", "\u{0}\u{0}" + file] {
      cut = parse(file[..size] + tail)
      expect cut.run.slices == whole.run.slices[..file[..size].count("\n") - 1]
      expect cut.ending is none
    }
  }
}

test "damage is reported with its line" {
  lines = file_of(recording_of(run_of("SS"))).lines().map(line => "{line}\n")
  expect parse("") fails Damaged { line_number: 1, .. }
  expect parse(lines[1]) fails Damaged { line_number: 1, problem: "this isn't a recording" }
  expect parse(lines[0] + lines[0]) fails Damaged { line_number: 2, .. }
  expect parse(lines[0] + lines[1] + lines[1]) fails Damaged { line_number: 3, .. }
  expect parse(lines[0] + lines[3] + lines[1]) fails Damaged { line_number: 3, .. }
  expect parse(lines[0] + lines[1].replace(":0", ":-1")) fails Damaged { line_number: 2, .. }
}
