import server/scenarios { CommandResult, run_command, write_file }
import ./generated { Choice, Count, Spells, intervals, uneven_samples }
import ./main { output_of, with_tool }
import ./plain_report { Judged, expect_findings }
import ./report
import ./sketches {
  PlainSample, asleep, blocked, file_of, four_threads, four_writers, older_file_of, one_thread,
  reader, recording_of, run_from, run_of, samples_of, sketch, torn_line, writer,
}
import ./usage { Usage }

fn starts_in(window: Window, whole: Run) -> List<Int> {
  window.part_of(whole).map(slice => slice.start)
}

test "a slice is inside if it begins at one limit or ends at the other" {
  whole = run_of("SS?PP")
  expect starts_in(Window { from: 1s, to: 4s }, whole) == [1000, 2000, 3000]
  expect starts_in(Window { from: 1s + 1us, to: 4s - 1us }, whole) == [2000]
  expect starts_in(Window { from: 1us, to: 5s - 1us }, whole) == [1000, 2000, 3000]
}

test "nothing is split, even if both limits fall in one slice" {
  window = each(
    Window { from: 1200ms, to: 1800ms },
    Window { from: 1500ms, to: 2500ms },
    Window { from: 3s },
    Window { from: 1h, to: 2h },
    Window { to: 0s },
  )
  expect starts_in(window, run_of("S?P")) == []
  expect starts_in(window, Run()) == []
}

test "a limit that's left out is no limit, even in a run of over a year" {
  year = 8760h.ms()
  whole = run_from(sketch("S") + samples_of([(year / 1000 - 1, none), (year / 1000, none)]))
  expect starts_in(Window {}, whole) == [0, 1000, year]
  expect starts_in(Window { from: 8760h }, whole) == [year]
  expect starts_in(Window { to: 8760h }, whole) == [0, 1000]
}

test "a wait keeps its activity when the transfer that led to it is left out" {
  (transfer, activity) = each(("W", usage.Activity.writing), ("R", usage.Activity.reading))
  whole = run_from(sketch(transfer) + samples_of([(3, blocked)]))
  expect run.time_on(Window { from: 2s }.part_of(whole), activity) == 2000
}

// The options --from and --to

test "a part is from 0s to a year, and has to end later than it begins" with scenarios {
  with_tool(() => {
    write_file("short", file_of(recording_of(run_of("S".repeat(12)))))
    (options, problem) = each(
      ("--from 5s --to 5000ms", "--to has to be later than --from"),
      ("--to 4s --from 5s", "--to has to be later than --from"),
      ("--from 0s --to 0s", "--to has to be later than --from"),
      ("--from -1ms", "--from has to be a length of time"),
      ("--to 8760h1ms", "--to: has to be from 0s to a year"),
      ("--from 5", "--from has to be a length of time"),
    )
    printed = run_command("report short {options}")
    expect printed.exit_code == 2 and printed.stdout == ""
    expect printed.stderr.contains(problem)
  })
}

test "only report takes --from and --to" with scenarios {
  with_tool(() => {
    write_file("short", file_of(recording_of(run_of("S".repeat(12)))))
    option = each("--from", "--to")
    printed = run_command(
      each(
        "estimate short --machine cores=4 {option} 5s",
        "{option} 5s estimate short --machine cores=4",
        "attach 1 -o new {option} 5s",
        "run -o new {option} 5s solver",
      )
    )
    expect printed.exit_code == 2 and printed.stdout == ""
    expect printed.stderr.contains("unknown option {option}")
  })
}

// The report on a part

fn file_with_five_phases() -> Text {
  samples =
    samples_of([(10, reader), (20, one_thread), (30, four_threads), (10, writer), (10, asleep)])
  older_file_of(samples)
}

fn file_with_gap() -> Text {
  samples = samples_of([(15, one_thread), (15, four_threads), (6, none), (15, reader)])
  older_file_of(samples)
}

test "an empty part has the heading and one more line" with scenarios {
  with_tool(() => {
    saved = recording_of(run_of(each("", "SSS")))
    write_file("cone", file_of(saved))
    options = each("--to 0s", "--from 8760h", "--from 1.0001s --to 2.9999s", "--from 1us --to 2us")
    expect run_command("report cone {options}") == CommandResult {
      exit_code: 0,
      stdout: report.heading(saved, 10_000) + "No samples lie wholly in that part.\n",
    }
  })
}

test "a damaged recording is refused, though the damage is outside the part" with scenarios {
  with_tool(() => {
    write_file("damaged", file_of(recording_of(run_of("SSSSSSSSS"))).replace("5000", "4000"))
    printed = run_command("report damaged {each("--to 2s", "--from 7s", "--from 1h")}")
    expect printed == CommandResult {
      exit_code: 1,
      stderr: "chapters: damaged: line 6: it isn't later than the sample before it\n",
    }
  })
}

test "a part that holds the whole run only adds a line to the report" with scenarios {
  with_tool(() => {
    file = file_of(recording_of(run_of("??RRRSSSQSSS?W")))
    printed = output_of("report cone --min-phase 3s {each("--from 0s", "--to 8760h")}", file)
    var lines = printed.lines()
    expect lines.remove(3) == "Below, the run is only the part from 0:00:00.0 to 0:00:14.0."
    expect lines == output_of("report cone --min-phase 3s", file).lines()
  })
}

test "a part is a run of its own, but its rows count from the real start" with scenarios {
  with_tool(() => {
    expect output_of("report cone --from 15s --to 1m", file_with_five_phases()) == """
      solver
      Started 2027-01-01T00:00:00Z, and exited with code 0 after 0:01:20.0.
      Sampled every 1s. The minimum phase length is 10s.
      Below, the run is only the part from 0:00:15.0 to 0:01:00.0.

      phase   |SSSSSSSSSSSSSSSSSSSSPPPPPPPPPPPPPPPPPPPPPPPPPPPPPPPPPPPPPPPP| 0:00:45.0
      cores   |▄▄▄▄▄▄▄▄▄▄▄▄▄▄▄▄▄▄▄▄████████████████████████████████████████| 2.0
      threads |▂▂▂▂▂▂▂▂▂▂▂▂▂▂▂▂▂▂▂▂████████████████████████████████████████| 4.0
      memory  |████████████████████████████████████████████████████████████| 500.0 MB
      read    |                                                            | 0 B/s
      written |                                                            | 0 B/s
      R reading, S single-threaded work, P parallel work, W writing, . unexplained waiting, ? gap

           from     length  phase                 cores  threads    memory  read  written
      0:00:15.0  0:00:15.0  single-threaded work    1.0      1.0  500.0 MB   0 B      0 B
      0:00:30.0  0:00:30.0  parallel work           2.0      4.0  500.0 MB   0 B      0 B

      Most that could be saved  2x                 4x                 no limit
      by more cores             0:00:15.0 (33.3%)  0:00:22.5 (50.0%)  0:00:30.0 (66.7%)
      by a faster disk          0:00:00.0 (0.0%)   0:00:00.0 (0.0%)   0:00:00.0 (0.0%)

      More cores could save the most, if the parallel work scales perfectly.

      """
  })
}

test "a part can leave out the gap before a late attach" with scenarios {
  with_tool(() => {
    samples = samples_of([(1, none)], 7_200_400)
      + samples_of([(12, four_threads), (12, one_thread), (12, writer)])
    expect output_of("report cone --from 2h", older_file_of(samples)) == """
      solver
      Started 2027-01-01T00:00:00Z, and exited with code 0 after 2:00:36.4.
      Sampled every 1s. The minimum phase length is 10s.
      Below, the run is only the part from 2:00:00.4 to 2:00:36.4.

      phase   |PPPPPPPPPPPPPPPPPPPPSSSSSSSSSSSSSSSSSSSSWWWWWWWWWWWWWWWWWWWW| 0:00:36.0
      cores   |████████████████████▄▄▄▄▄▄▄▄▄▄▄▄▄▄▄▄▄▄▄▄                    | 2.0
      threads |████████████████████▂▂▂▂▂▂▂▂▂▂▂▂▂▂▂▂▂▂▂▂                    | 4.0
      memory  |████████████████████████████████████████████████████████████| 500.0 MB
      read    |                                                            | 0 B/s
      written |                                        ████████████████████| 30.0 MB/s
      R reading, S single-threaded work, P parallel work, W writing, . unexplained waiting, ? gap

           from     length  phase                 cores  threads    memory  read   written
      2:00:00.4  0:00:12.0  parallel work           2.0      4.0  500.0 MB   0 B       0 B
      2:00:12.4  0:00:12.0  single-threaded work    1.0      1.0  500.0 MB   0 B       0 B
      2:00:24.4  0:00:12.0  writing                 0.1      0.1  500.0 MB   0 B  360.0 MB

      Most that could be saved  2x                 4x                 no limit
      by more cores             0:00:06.0 (16.7%)  0:00:09.0 (25.0%)  0:00:12.0 (33.3%)
      by a faster disk          0:00:06.0 (16.7%)  0:00:09.0 (25.0%)  0:00:12.0 (33.3%)

      More cores and a faster disk could save as much as each other.

      """
  })
}

test "a part goes by the minimum phase length and the factors that are given" with scenarios {
  with_tool(() => {
    command = "report cone --to 35.5s --min-phase 5s --factor 8"
    expect output_of(command, file_with_five_phases()) == """
      solver
      Started 2027-01-01T00:00:00Z, and exited with code 0 after 0:01:20.0.
      Sampled every 1s. The minimum phase length is 5s.
      Below, the run is only the part from 0:00:00.0 to 0:00:35.0.

      phase   |RRRRRRRRRRRRRRRRRSSSSSSSSSSSSSSSSSSSSSSSSSSSSSSSSSSPPPPPPPPP| 0:00:35.0
      cores   |                 ▂▄▄▄▄▄▄▄▄▄▄▄▄▄▄▄▄▄▄▄▄▄▄▄▄▄▄▄▄▄▄▄▄▄▆████████| 2.0
      threads |                 ▁▂▂▂▂▂▂▂▂▂▂▂▂▂▂▂▂▂▂▂▂▂▂▂▂▂▂▂▂▂▂▂▂▂▅████████| 4.0
      memory  |████████████████████████████████████████████████████████████| 500.0 MB
      read    |█████████████████▄                                          | 50.0 MB/s
      written |                                                            | 0 B/s
      R reading, S single-threaded work, P parallel work, W writing, . unexplained waiting, ? gap

           from     length  phase                 cores  threads    memory      read  written
      0:00:00.0  0:00:10.0  reading                 0.1      0.1  500.0 MB  500.0 MB      0 B
      0:00:10.0  0:00:20.0  single-threaded work    1.0      1.0  500.0 MB       0 B      0 B
      0:00:30.0  0:00:05.0  parallel work           2.0      4.0  500.0 MB       0 B      0 B

      Most that could be saved  8x                 no limit
      by more cores             0:00:04.4 (12.5%)  0:00:05.0 (14.3%)
      by a faster disk          0:00:08.8 (25.0%)  0:00:10.0 (28.6%)

      A faster disk could save the most, if the transfers wait for nothing else.

      """
  })
}

test "a part's phases are found afresh, so what's left of one may be too brief" with scenarios {
  with_tool(() => {
    expect output_of("report cone --from 10500ms --to 41s", file_with_gap()) == """
      solver
      Started 2027-01-01T00:00:00Z, and exited with code 0 after 0:00:51.0.
      Sampled every 1s. The minimum phase length is 10s.
      Below, the run is only the part from 0:00:11.0 to 0:00:41.0.

      phase   |PPPPPPPPPPPPPPPPPPPPPPPPPPPPPPPPPPPPPP??????????????????????| 0:00:30.0
      cores   |▄▄▄▄▄▄▄▄██████████████████████████████????????????          | 2.0
      threads |▂▂▂▂▂▂▂▂██████████████████████████████????????????          | 4.0
      memory  |██████████████████████████████████████????????????██████████| 500.0 MB
      read    |                                      ????????????██████████| 50.0 MB/s
      written |                                      ????????????          | 0 B/s
      R reading, S single-threaded work, P parallel work, W writing, . unexplained waiting, ? gap

           from     length  phase                    cores  threads    memory      read  written
      0:00:11.0  0:00:19.0  parallel work              1.8      3.4  500.0 MB       0 B      0 B
      0:00:30.0  0:00:06.0  gap: not sampled
      0:00:36.0  0:00:05.0  gap: too brief to label    0.1      0.1  500.0 MB  250.0 MB      0 B

      Most that could be saved  2x                 4x                 no limit
      by more cores             0:00:07.5 (25.0%)  0:00:11.3 (37.5%)  0:00:15.0 (50.0%)
      by a faster disk          0:00:00.0 (0.0%)   0:00:00.0 (0.0%)   0:00:00.0 (0.0%)

      More cores could save the most, if the parallel work scales perfectly.
      0:00:06.0 (20.0%) wasn't sampled, and the bounds leave it out.
      0:00:05.0 (16.7%) was too brief to label. Try a shorter --min-phase.

      """
  })
}

test "a part may reach past the end of a recording that's cut short" with scenarios {
  with_tool(() => {
    samples = samples_of([(12, one_thread), (12, four_threads)])
    file = older_file_of(samples, tail: torn_line)
    expect output_of("report cone --from 0s --to 1h", file) == """
      solver
      Started 2027-01-01T00:00:00Z, and the recording breaks off after 0:00:24.0.
      Sampled every 1s. The minimum phase length is 10s.
      Below, the run is only the part from 0:00:00.0 to 0:00:24.0.

      phase   |SSSSSSSSSSSSSSSSSSSSSSSSSSSSSSPPPPPPPPPPPPPPPPPPPPPPPPPPPPPP| 0:00:24.0
      cores   |▄▄▄▄▄▄▄▄▄▄▄▄▄▄▄▄▄▄▄▄▄▄▄▄▄▄▄▄▄▄██████████████████████████████| 2.0
      threads |▂▂▂▂▂▂▂▂▂▂▂▂▂▂▂▂▂▂▂▂▂▂▂▂▂▂▂▂▂▂██████████████████████████████| 4.0
      memory  |████████████████████████████████████████████████████████████| 500.0 MB
      read    |                                                            | 0 B/s
      written |                                                            | 0 B/s
      R reading, S single-threaded work, P parallel work, W writing, . unexplained waiting, ? gap

           from     length  phase                 cores  threads    memory  read  written
      0:00:00.0  0:00:12.0  single-threaded work    1.0      1.0  500.0 MB   0 B      0 B
      0:00:12.0  0:00:12.0  parallel work           2.0      4.0  500.0 MB   0 B      0 B

      Most that could be saved  2x                 4x                 no limit
      by more cores             0:00:06.0 (25.0%)  0:00:09.0 (37.5%)  0:00:12.0 (50.0%)
      by a faster disk          0:00:00.0 (0.0%)   0:00:00.0 (0.0%)   0:00:00.0 (0.0%)

      More cores could save the most, if the parallel work scales perfectly.

      """
  })
}

test "a gap that begins before the part isn't split" with scenarios {
  with_tool(() => {
    expect output_of("report cone --from 31s --to 36.5s", file_with_gap()) == """
      solver
      Started 2027-01-01T00:00:00Z, and exited with code 0 after 0:00:51.0.
      Sampled every 1s. The minimum phase length is 10s.
      No samples lie wholly in that part.

      """
  })
}

test "a part that begins in a flush still has it as writing, and credits the disk" with scenarios {
  with_tool(() => {
    samples = samples_of([(20, four_writers), (40, Usage { ..blocked, read_bytes: each(0, 8192) })])
    printed = output_of("report cone --from 30s --to 50s", older_file_of(samples, tail: ""))
    expect printed.contains("0:00:30.0  0:00:20.0  writing  ")
    expect printed.contains(
      "by a faster disk          0:00:10.0 (50.0%)  0:00:15.0 (75.0%)  0:00:20.0 (100.0%)"
    )
  })
}

test "a part that holds only a gap gets a report, and credits nothing" with scenarios {
  with_tool(() => {
    printed = output_of("report cone --from 29.5s --to 36.5s", file_with_gap())
    kept = [Judged { start: 30_000, ms: 6000, label: none, used: none }]
    expect printed.lines()[3] == "Below, the run is only the part from 0:00:30.0 to 0:00:36.0."
    expect_findings(printed, kept, 10_000, 2, [200, 400])
  })
}

// A time at the end of a sample, or a millisecond to either side.
data Mark { sample: Size, nudge: Nudge }
type Nudge = Int where -1 <= it <= 1

fn Mark.ms(self, samples: [PlainSample]) -> Int {
  samples[..@sample % samples.size + 1].sum(sample => sample.ms) + @nudge
}

test "the printed findings for a part are those of a plain model" (
  spells: Spells,
  interval: Choice,
  minimum: Count,
  marks: (Mark, Mark),
) with scenarios {
  interval_ms = intervals[interval]
  samples = uneven_samples(spells, interval_ms)
  (one, other) = (marks.0.ms(samples), marks.1.ms(samples))
  min_phase = interval_ms * minimum
  file = older_file_of(samples, 5, interval_ms, tail: "")

  with_tool(() => {
    var limits: List<(Int?, Int?)> = [(one, none), (none, other)]
    if one != other { limits.push((min(one, other), max(one, other))) }
    for (from, to) in limits {
      var options = "--min-phase {min_phase}ms"
      if from is some(ms) { options += " --from {ms}ms" }
      if to is some(ms) { options += " --to {ms}ms" }
      printed = output_of("report cone {options}", file)

      kept = plain_report.part_between(samples, from, to)
      expect printed.lines()[..3]
        == output_of("report cone --min-phase {min_phase}ms", file).lines()[..3]
      expect printed.lines()[3] == plain_report.line_on(kept)
      if kept.is_empty() {
        expect printed.lines().size == 4
      } else {
        expect_findings(printed, kept, min_phase, 5, [200, 400])
      }
    }
  })
}
