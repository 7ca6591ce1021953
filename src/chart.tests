import server/scenarios
import ./generated { Streak, run_of_streaks }
import ./main { output_of, with_tool }
import ./run { Run }
import ./sketches {
  file_of, four_cores, one_thread, recording_of, repeated, run_from, run_of, samples_of,
}
import ./usage { Usage, idle }

test "the chart shows the phases above the measures, to scale" {
  whole = run_of("RRRRMMMMPPPP??QQQQWWWW")
  expect draw(whole.slices, timeline.divide(whole.slices, 3000), 11) == """
    phase   |RRSSPP?PPWW| 0:00:22.0
    cores   |  ▂▂▄▄?██  | 4.0
    threads |  ▂▂▄▄?██  | 4.0
    memory  |  ██  ?    | 2.0 GB
    read    |██    ?    | 50.0 MB/s
    written |      ?  ██| 30.0 MB/s
    R reading, S single-threaded work, P parallel work, W writing, . unexplained waiting, ? gap

    """
}

test "a run of a few milliseconds has a column for each" {
  whole = run_from(samples_of([(1, Usage { ..idle, cpu_ms: 3 })], ms: 3))
  expect draw(whole.slices, timeline.divide(whole.slices, 1), 60).lines()[..2]
    == ["phase   |SSS| 0:00:00.0", "cores   |███| 1.0"]
}

test "slices that begin partway through a run fill the chart" {
  later = run_of("RRRRRRRMMMM??PPPP").slices[7..]
  alone = run_of("MMMM??PPPP").slices
  expect draw(later, timeline.divide(later, 3000), 7)
    == draw(alone, timeline.divide(alone, 3000), 7)
}

type Width = Int where 1 <= it <= 7

test "each column has the letter of most of its milliseconds, or the first of those that tie" (
  streaks: [Streak; 16],
  width: Width,
  left_out: Size,
) {
  // Slices of exactly a second make ties common.
  is_even = each(false, true)
  whole =
    run_of_streaks(streaks.map(each => if is_even { Streak { ..each, ms: 1000 } } else { each }))
  slices = whole.slices[left_out % whole.slices.size..]
  chapters = timeline.divide(slices, 2000)
  by_ms = chapters
    .map(chapter => {
      letter = if chapter.kind is :phase(activity) { activity.letter } else { "?" }
      letter.repeat(chapter.length())
    })
    .join("")

  printed = draw(slices, chapters, width).split('|').get(1) else panic("there's a row of phases")
  expect printed.size == width
  for at, letter in printed.bytes {
    column = by_ms.bytes[by_ms.size * at / width..by_ms.size * (at + 1) / width]
    times = Map.of("RSPW.?".bytes, other => (other, column.count(each => each == other)))
    expect column.first_where(each => times[each] == times.values().max()) == letter
  }
}

// The letters of the chart's first row.
fn phase_row(whole: Run, options: Str) -> Text {
  line = output_of("report cone {options}", file_of(recording_of(whole)))
    .lines()
    .first_where(each => each.starts_with("phase   |"))
  line?.split('|').get(1) else panic("there's no chart")
}

test "a sweep that's mostly parallel is charted as parallel, though its phases are shorter"
    with scenarios {
  round = samples_of([
    (30, Usage { ..four_cores, memory_bytes: 1_000_000_000 }),
    (30, Usage { ..four_cores, memory_bytes: 2_000_000_000 }),
    (30, Usage { ..four_cores, memory_bytes: 4_000_000_000 }),
    (40, Usage { ..one_thread, memory_bytes: 1_000_000_000 }),
  ])
  sweep = run_from(repeated(166, round))
  with_tool(() => { expect phase_row(sweep, "--min-phase 10s") == "P".repeat(60) })
}

test "a column adds up the phases of each letter, and a tie goes to the first" with scenarios {
  with_tool(() => {
    sweep = "QSSQQ".repeat(6) + "S".repeat(135) + "SWWSS".repeat(3) + "W".repeat(120)
    expect phase_row(run_of(sweep), "--min-phase 1s")
      == "P".repeat(6) + "S".repeat(30) + "W".repeat(24)
    expect phase_row(run_of("QSSQ.SQQS.RWQQWR.WSQ" + "S".repeat(280)), "--min-phase 1s")
      == "PSWR" + "S".repeat(56)
  })
}

test "a column adds up gaps of both kinds" with scenarios {
  with_tool(() => {
    gaps = run_of("R".repeat(10) + "?S?QQQQ?S???" + "Q".repeat(288))
    expect phase_row(gaps, "--min-phase 2s --from 10s") == "??" + "P".repeat(58)
  })
}
