import server/scenarios
import ./main { output_of, with_tool }
import ./run { Run }
import ./sketches {
  PlainSample, asleep, chapters_of, file_of, four_cores, four_threads, older_file_of, one_thread,
  recording_of, repeated, run_from, run_of, samples_of, sketch, taking_turns, two_cores, writer,
}
import ./usage { Usage, idle }

// The lines that follow the verdict, for a run that was recorded on four cores. An estimate has to
// end with the same.
fn remarks_on(samples: [PlainSample]) -> List<Text> {
  file = older_file_of(samples, cores: 4)
  conclusions = ["report cone --min-phase 10s", "estimate cone --machine cores=8"].map(command => {
    copy (output_of(command, file).split_text("\n\n").last() else panic("there's a verdict"))
  })

  expect conclusions[0].lines()[1..] == conclusions[1].lines()[2..]
  conclusions[0].lines()[1..].map(line => "{line}")
}

// The report from its bounds to its end, for a run that was recorded on two cores.
fn end_of_report(whole: Run, min_phase: Duration = 10s) -> Text {
  printed = output_of("report cone --min-phase {min_phase}", file_of(recording_of(whole, cores: 2)))
  start = printed.find_bytes("Most that could be saved") else panic("there are no bounds")
  printed[start..]
}

fn lines_for(letters: Str) -> List<Text> { lines(run_of(letters).slices, chapters_of(letters), 4) }

test "the remarks say what the bounds count and leave out" {
  expect lines_for("RRRQQQ") == []
  expect lines_for("PPPQQQQQQQ")
    == ["0:00:03.0 (30.0%) of parallel work didn't fill 4 cores. Try more threads first."]
  expect lines_for("SSSQSSS??W") == [
    "0:00:01.0 (10.0%) of parallel work came in bursts inside other phases, and is credited.",
    "0:00:02.0 (20.0%) wasn't sampled, and the bounds leave it out.",
    "0:00:01.0 (10.0%) was too brief to label. Try a shorter --min-phase.",
  ]
}

test "a remark's share is of the slices that it's given, wherever they begin" {
  later = run_of("??????SSSS?").slices[6..]
  expect lines(later, timeline.divide(later, 3000), 4)
    == ["0:00:01.0 (20.0%) wasn't sampled, and the bounds leave it out."]
}

// Cores that weren't filled

test "parallel work that fills every core gets no remark, whatever comes between" with scenarios {
  with_tool(() => {
    expect remarks_on(repeated(6, samples_of([(6, four_cores), (4, one_thread)]))) == []

    // A burst in another phase isn't judged at all.
    opening = samples_of([(12, one_thread), (3, two_cores), (12, one_thread)])
    expect remarks_on(
      opening
        + repeated(3, samples_of([(7, four_cores), (3, writer)]))
        + samples_of([(7, four_cores)])
    ) == ["0:00:03.0 (4.7%) of parallel work came in bursts inside other phases, and is credited."]
  })
}

test "the remark on unfilled cores counts only a phase's parallel samples" with scenarios {
  with_tool(() => {
    expect remarks_on(repeated(6, samples_of([(6, two_cores), (4, one_thread)])))
      == ["0:00:36.0 (60.0%) of parallel work didn't fill 4 cores. Try more threads first."]
  })
}

test "threads that average exactly three quarters of the cores fill them" with scenarios {
  with_tool(() => {
    just_under = Usage { ..asleep, cpu_ms: 2999 }
    samples = repeated(3, samples_of([(3, two_cores), (3, four_threads), (2, one_thread)]))
      + samples_of([(3, two_cores), (3, four_cores), (10, asleep)])
      + repeated(2, samples_of([(7, just_under), (3, writer)]))
      + samples_of([(7, just_under), (10, asleep)])
    expect remarks_on(samples)
      == ["0:00:21.0 (27.3%) of parallel work didn't fill 4 cores. Try more threads first."]
  })
}

// Bursts inside other phases

test "a sweep has the same bounds whether or not its bursts are phases" with scenarios {
  with_tool(() => {
    sweep = run_of("SSSSSSSSQQQQQQ".repeat(3) + "SSSSSSSS")
    bounds_and_verdict = """
      Most that could be saved  2x                 4x                 no limit
      by more cores             0:00:09.0 (18.0%)  0:00:13.5 (27.0%)  0:00:18.0 (36.0%)
      by a faster disk          0:00:00.0 (0.0%)   0:00:00.0 (0.0%)   0:00:00.0 (0.0%)

      More cores could save the most, if the parallel work scales perfectly.

      """
    expect end_of_report(sweep, 3s) == bounds_and_verdict
    expect end_of_report(sweep)
      == bounds_and_verdict
        + "0:00:18.0 (36.0%) of parallel work came in bursts inside other phases, and is credited.\n"
  })
}

test "bursts of parallel work can outweigh the disk in the verdict" with scenarios {
  with_tool(() => {
    expect end_of_report(run_of("RRRRSSSSQQSSSSQQSSSSQQSSS"), 3s) == """
      Most that could be saved  2x                 4x                 no limit
      by more cores             0:00:03.0 (12.0%)  0:00:04.5 (18.0%)  0:00:06.0 (24.0%)
      by a faster disk          0:00:02.0 (8.0%)   0:00:03.0 (12.0%)  0:00:04.0 (16.0%)

      More cores could save the most, if the parallel work scales perfectly.
      0:00:06.0 (24.0%) of parallel work came in bursts inside other phases, and is credited.

      """
  })
}

test "bursts while waiting or writing are credited, and pauses aren't" with scenarios {
  with_tool(() => {
    expect end_of_report(run_of("...QQ...QQQSSQQQ..QQQWWWWQWWWW"), 3s) == """
      Most that could be saved  2x                 4x                 no limit
      by more cores             0:00:06.0 (20.0%)  0:00:09.0 (30.0%)  0:00:12.0 (40.0%)
      by a faster disk          0:00:04.0 (13.3%)  0:00:06.0 (20.0%)  0:00:08.0 (26.7%)

      More cores could save the most, if the parallel work scales perfectly.
      0:00:03.0 (10.0%) of parallel work came in bursts inside other phases, and is credited.

      """
  })
}

test "parallel work that's too brief to label is neither credited nor a burst" with scenarios {
  with_tool(() => {
    expect end_of_report(run_of("SSSQSSS??QQ??SSSSSSS"), 3s) == """
      Most that could be saved  2x                4x                no limit
      by more cores             0:00:00.5 (2.5%)  0:00:00.8 (3.8%)  0:00:01.0 (5.0%)
      by a faster disk          0:00:00.0 (0.0%)  0:00:00.0 (0.0%)  0:00:00.0 (0.0%)

      More cores could save the most, if the parallel work scales perfectly.
      0:00:01.0 (5.0%) of parallel work came in bursts inside other phases, and is credited.
      0:00:04.0 (20.0%) wasn't sampled, and the bounds leave it out.
      0:00:02.0 (10.0%) was too brief to label. Try a shorter --min-phase.

      """
  })
}

// Samples of single-threaded work, and then 200 ms on four threads.
fn run_ending_in_burst(count: Int, slice_ms: Int) -> Run {
  serial = samples_of([(count, Usage { ..idle, cpu_ms: slice_ms })], slice_ms)
  run_from(serial + samples_of([(1, Usage { ..idle, cpu_ms: 400, queued_ms: 400 })], 200))
}

test "bursts that are exactly 1% of the run get a remark" with scenarios {
  with_tool(() => {
    expect end_of_report(run_ending_in_burst(18, 1100)) == """
      Most that could be saved  2x                4x                no limit
      by more cores             0:00:00.1 (0.5%)  0:00:00.2 (0.8%)  0:00:00.2 (1.0%)
      by a faster disk          0:00:00.0 (0.0%)  0:00:00.0 (0.0%)  0:00:00.0 (0.0%)

      More cores could save the most, if the parallel work scales perfectly.
      0:00:00.2 (1.0%) of parallel work came in bursts inside other phases, and is credited.

      """
  })
}

test "bursts that are under 1% of the run are credited with no remark" with scenarios {
  with_tool(() => {
    expect end_of_report(run_ending_in_burst(25, 1000)) == """
      Most that could be saved  2x                4x                no limit
      by more cores             0:00:00.1 (0.4%)  0:00:00.2 (0.6%)  0:00:00.2 (0.8%)
      by a faster disk          0:00:00.0 (0.0%)  0:00:00.0 (0.0%)  0:00:00.0 (0.0%)

      In these phases, neither more cores nor a faster disk could save 1% of the run.

      """
  })
}

// Threads that take turns

test "parallel work on fewer than 1.5 cores is credited, with a remark" with scenarios {
  with_tool(() => {
    samples = samples_of([
      (20, taking_turns),
      (10, one_thread),
      (10, Usage { ..asleep, cpu_ms: 1500 }),
      (10, one_thread),
      (10, Usage { ..asleep, cpu_ms: 1499, queued_ms: 1 }),
    ])
    expect output_of("report cone", older_file_of(samples)) == """
      solver
      Started 2027-01-01T00:00:00Z, and exited with code 0 after 0:01:00.0.
      Sampled every 1s. The minimum phase length is 10s.

      phase   |PPPPPPPPPPPPPPPPPPPPSSSSSSSSSSPPPPPPPPPPSSSSSSSSSSPPPPPPPPPP| 0:01:00.0
      cores   |▅▅▅▅▅▅▅▅▅▅▅▅▅▅▅▅▅▅▅▅▅▅▅▅▅▅▅▅▅▅██████████▅▅▅▅▅▅▅▅▅▅██████████| 1.5
      threads |████████████████████▅▅▅▅▅▅▅▅▅▅██████████▅▅▅▅▅▅▅▅▅▅██████████| 1.6
      memory  |████████████████████████████████████████████████████████████| 500.0 MB
      read    |                                                            | 0 B/s
      written |                                                            | 0 B/s
      R reading, S single-threaded work, P parallel work, W writing, . unexplained waiting, ? gap

           from     length  phase                 cores  threads    memory  read  written
      0:00:00.0  0:00:20.0  parallel work           1.0      1.6  500.0 MB   0 B      0 B
      0:00:20.0  0:00:10.0  single-threaded work    1.0      1.0  500.0 MB   0 B      0 B
      0:00:30.0  0:00:10.0  parallel work           1.5      1.5  500.0 MB   0 B      0 B
      0:00:40.0  0:00:10.0  single-threaded work    1.0      1.0  500.0 MB   0 B      0 B
      0:00:50.0  0:00:10.0  parallel work           1.5      1.5  500.0 MB   0 B      0 B

      Most that could be saved  2x                 4x                 no limit
      by more cores             0:00:20.0 (33.3%)  0:00:30.0 (50.0%)  0:00:40.0 (66.7%)
      by a faster disk          0:00:00.0 (0.0%)   0:00:00.0 (0.0%)   0:00:00.0 (0.0%)

      More cores could save the most, if the parallel work scales perfectly.
      0:00:30.0 (50.0%) of parallel work ran on fewer than 1.5 cores, and may only be threads that take turns.

      """
  })
}

test "the remark on taking turns counts bursts, but not gaps" with scenarios {
  with_tool(() => {
    samples = samples_of([
      (15, one_thread),
      (3, taking_turns),
      (15, one_thread),
      (3, four_threads),
      (9, one_thread),
      (10, none),
      (5, taking_turns),
    ])
    expect output_of("report cone", older_file_of(samples)) == """
      solver
      Started 2027-01-01T00:00:00Z, and exited with code 0 after 0:01:00.0.
      Sampled every 1s. The minimum phase length is 10s.

      phase   |SSSSSSSSSSSSSSSSSSSSSSSSSSSSSSSSSSSSSSSSSSSSS???????????????| 0:01:00.0
      cores   |▄▄▄▄▄▄▄▄▄▄▄▄▄▄▄▄▄▄▄▄▄▄▄▄▄▄▄▄▄▄▄▄▄███▄▄▄▄▄▄▄▄▄??????????▄▄▄▄▄| 2.0
      threads |▂▂▂▂▂▂▂▂▂▂▂▂▂▂▂▃▃▃▂▂▂▂▂▂▂▂▂▂▂▂▂▂▂███▂▂▂▂▂▂▂▂▂??????????▃▃▃▃▃| 4.0
      memory  |█████████████████████████████████████████████??????????█████| 500.0 MB
      read    |                                             ??????????     | 0 B/s
      written |                                             ??????????     | 0 B/s
      R reading, S single-threaded work, P parallel work, W writing, . unexplained waiting, ? gap

           from     length  phase                    cores  threads    memory  read  written
      0:00:00.0  0:00:45.0  single-threaded work       1.1      1.2  500.0 MB   0 B      0 B
      0:00:45.0  0:00:10.0  gap: not sampled
      0:00:55.0  0:00:05.0  gap: too brief to label    1.0      1.6  500.0 MB   0 B      0 B

      Most that could be saved  2x                4x                no limit
      by more cores             0:00:03.0 (5.0%)  0:00:04.5 (7.5%)  0:00:06.0 (10.0%)
      by a faster disk          0:00:00.0 (0.0%)  0:00:00.0 (0.0%)  0:00:00.0 (0.0%)

      More cores could save the most, if the parallel work scales perfectly.
      0:00:06.0 (10.0%) of parallel work came in bursts inside other phases, and is credited.
      0:00:03.0 (5.0%) of parallel work ran on fewer than 1.5 cores, and may only be threads that take turns.
      0:00:10.0 (16.7%) wasn't sampled, and the bounds leave it out.
      0:00:05.0 (8.3%) was too brief to label. Try a shorter --min-phase.

      """
  })
}

test "taking turns for under 1% of the run gets no remark" with scenarios {
  with_tool(() => {
    samples = samples_of([(60, one_thread), (1, taking_turns), (59, one_thread)])
    expect output_of("report cone", older_file_of(samples)) == """
      solver
      Started 2027-01-01T00:00:00Z, and exited with code 0 after 0:02:00.0.
      Sampled every 1s. The minimum phase length is 10s.

      phase   |SSSSSSSSSSSSSSSSSSSSSSSSSSSSSSSSSSSSSSSSSSSSSSSSSSSSSSSSSSSS| 0:02:00.0
      cores   |████████████████████████████████████████████████████████████| 1.0
      threads |▆▆▆▆▆▆▆▆▆▆▆▆▆▆▆▆▆▆▆▆▆▆▆▆▆▆▆▆▆▆█▆▆▆▆▆▆▆▆▆▆▆▆▆▆▆▆▆▆▆▆▆▆▆▆▆▆▆▆▆| 1.3
      memory  |████████████████████████████████████████████████████████████| 500.0 MB
      read    |                                                            | 0 B/s
      written |                                                            | 0 B/s
      R reading, S single-threaded work, P parallel work, W writing, . unexplained waiting, ? gap

           from     length  phase                 cores  threads    memory  read  written
      0:00:00.0  0:02:00.0  single-threaded work    1.0      1.0  500.0 MB   0 B      0 B

      Most that could be saved  2x                4x                no limit
      by more cores             0:00:00.5 (0.4%)  0:00:00.8 (0.6%)  0:00:01.0 (0.8%)
      by a faster disk          0:00:00.0 (0.0%)  0:00:00.0 (0.0%)  0:00:00.0 (0.0%)

      In these phases, neither more cores nor a faster disk could save 1% of the run.

      """
  })
}

test "taking turns for exactly 1% of the run gets a remark" with scenarios {
  with_tool(() => {
    samples = samples_of([(99, one_thread), (1, taking_turns)])
    expect output_of("report cone", older_file_of(samples))
      .contains("0:00:01.0 (1.0%) of parallel work ran on fewer than 1.5 cores")
  })
}

// What the samples don't show

test "hidden traffic is pointed out" {
  whole = run_from(sketch("...") + samples_of([(1, Usage { ..idle, has_hidden_traffic: true })]))
  expect lines(whole.slices, timeline.divide(whole.slices, 3000), 4) == [
    "0:00:01.0 (25.0%) had storage traffic that Linux wouldn't show, so the disk may matter more.",
  ]
}

test "hidden traffic gets a remark, though it looks like waiting" with scenarios {
  with_tool(() => {
    samples = samples_of([(45, one_thread), (15, Usage { ..asleep, has_hidden_traffic: true })])
    file = older_file_of(samples, tail: `{"end":"left_running"}` + "\n")
    expect output_of("report cone", file) == """
      solver
      Started 2027-01-01T00:00:00Z, and was left running after 0:01:00.0.
      Sampled every 1s. The minimum phase length is 10s.

      phase   |SSSSSSSSSSSSSSSSSSSSSSSSSSSSSSSSSSSSSSSSSSSSS...............| 0:01:00.0
      cores   |█████████████████████████████████████████████               | 1.0
      threads |█████████████████████████████████████████████               | 1.0
      memory  |████████████████████████████████████████████████████████████| 500.0 MB
      read    |                                                            | 0 B/s
      written |                                                            | 0 B/s
      R reading, S single-threaded work, P parallel work, W writing, . unexplained waiting, ? gap

           from     length  phase                 cores  threads    memory  read  written
      0:00:00.0  0:00:45.0  single-threaded work    1.0      1.0  500.0 MB   0 B      0 B
      0:00:45.0  0:00:15.0  unexplained waiting     0.0      0.0  500.0 MB   0 B      0 B

      Most that could be saved  2x                4x                no limit
      by more cores             0:00:00.0 (0.0%)  0:00:00.0 (0.0%)  0:00:00.0 (0.0%)
      by a faster disk          0:00:00.0 (0.0%)  0:00:00.0 (0.0%)  0:00:00.0 (0.0%)

      In these phases, neither more cores nor a faster disk could save 1% of the run.
      0:00:15.0 (25.0%) had storage traffic that Linux wouldn't show, so the disk may matter more.

      """
  })
}
