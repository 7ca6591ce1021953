import server/scenarios
import ./generated { Choice, Spells, intervals, uneven_samples }
import ./main { output_of, with_tool }
import ./plain_report { expect_findings, judge }
import ./sketches { PlainSample, chapters_of, older_file_of, recording_of, run_from, run_of }
import ./usage { Usage, idle }

test "the table has a row for each phase and gap" {
  expect chapter_table(chapters_of("RRRMMMM??W?QQQ")) == """
         from     length  phase                    cores  threads  memory      read  written
    0:00:00.0  0:00:03.0  reading                    0.1      0.1     0 B  150.0 MB      0 B
    0:00:03.0  0:00:04.0  single-threaded work       1.0      1.0  2.0 GB       0 B      0 B
    0:00:07.0  0:00:02.0  gap: not sampled
    0:00:09.0  0:00:01.0  gap: too brief to label    0.1      0.1     0 B       0 B  30.0 MB
    0:00:10.0  0:00:01.0  gap: not sampled
    0:00:11.0  0:00:03.0  parallel work              4.0      4.0     0 B       0 B      0 B

    """
}

test "a whole report, in which neither kind of gap is drawn as a phase" {
  expect write(recording_of(run_of("RRR?WW?QQQ")), Window {}, 3000, [8, 1.5]) == """
    solver cone.mesh
    Started 1970-01-01T00:00:00Z, and exited with code 0 after 0:00:10.0.
    Sampled every 1s. The minimum phase length is 3s.

    phase   |RRRRRRRRRRRRRRRRRR????????????????????????PPPPPPPPPPPPPPPPPP| 0:00:10.0
    cores   |                  ??????            ??????██████████████████| 4.0
    threads |                  ??????            ??????██████████████████| 4.0
    memory  |                  ??????            ??????                  | 0 B
    read    |██████████████████??????            ??????                  | 50.0 MB/s
    written |                  ??????████████████??????                  | 30.0 MB/s
    R reading, S single-threaded work, P parallel work, W writing, . unexplained waiting, ? gap

         from     length  phase                    cores  threads  memory      read  written
    0:00:00.0  0:00:03.0  reading                    0.1      0.1     0 B  150.0 MB      0 B
    0:00:03.0  0:00:01.0  gap: not sampled
    0:00:04.0  0:00:02.0  gap: too brief to label    0.1      0.1     0 B       0 B  60.0 MB
    0:00:06.0  0:00:01.0  gap: not sampled
    0:00:07.0  0:00:03.0  parallel work              4.0      4.0     0 B       0 B      0 B

    Most that could be saved  8x                 1.5x               no limit
    by more cores             0:00:02.6 (26.3%)  0:00:01.0 (10.0%)  0:00:03.0 (30.0%)
    by a faster disk          0:00:02.6 (26.3%)  0:00:01.0 (10.0%)  0:00:03.0 (30.0%)

    More cores and a faster disk could save as much as each other.
    0:00:02.0 (20.0%) wasn't sampled, and the bounds leave it out.
    0:00:02.0 (20.0%) was too brief to label. Try a shorter --min-phase.

    """
}

test "the heading says how the run was sampled, and how it ended" {
  (ending, words) = each(
    (Ending.exited(3), "exited with code 3"),
    (Ending.killed(9), "was killed by signal 9"),
    (Ending.ended, "ended"),
    (Ending.left_running, "was left running"),
  )
  var saved = Recording { ..recording_of(run_of("SS")), ending }
  saved.header.interval_ms = 750
  expect heading(saved, 1500) == """
    solver cone.mesh
    Started 1970-01-01T00:00:00Z, and {words} after 0:00:02.0.
    Sampled every 750ms. The minimum phase length is 1.5s.

    """
}

test "a row has the peak of memory, the total traffic, and averages by time" {
  busy = Usage { ..idle, queued_ms: 1000, read_bytes: 1000, written_bytes: 2000 }
  sampled = run_from([
    PlainSample { ms: 1000, used: Usage { ..busy, cpu_ms: 2000, memory_bytes: 30_000_000 } },
    PlainSample { ms: 3000, used: Usage { ..busy, cpu_ms: 12_000, memory_bytes: 70_000_000 } },
    PlainSample { ms: 1000, used: Usage { ..busy, cpu_ms: 2000, memory_bytes: 10_000_000 } },
  ])
  expect timeline.divide(sampled.slices, 5000).map(chapter => row_of(chapter))
    == [["0:00:00.0", "0:00:05.0", "parallel work", "3.2", "3.8", "70.0 MB", "3.0 kB", "6.0 kB"]]
}

type Length = Int where 1 <= it <= 1_000_000_000

test "any recording has a report" (
  header: recording.Header,
  samples: List<(Length, Usage?)>,
  min_phase: MinPhase,
  factors: List<Factor>,
) {
  saved = Recording { header, run: run_from(samples.map(((ms, used)) => PlainSample { ms, used })) }
  text = write(saved, Window {}, min_phase, factors)
  expect text.contains("the recording breaks off after {clock(saved.run.length())}")
  expect not text.lines()[1..].any(line => line.contains("NaN"))
}

test "the printed findings are those of a plain model" (
  spells: Spells,
  interval: Choice,
  minimum: Choice,
  factors: Choice,
) with scenarios {
  interval_ms = intervals[interval]
  samples = uneven_samples(spells, interval_ms)
  min_phase = interval_ms * if minimum == 0 { 10 } else { minimum * 2 - 1 }
  percents: List<Int> = if factors == 0 { [200, 400] } else { [800, 75 + factors * 25] }
  var command = "report cone"
  if minimum > 0 { command += " --min-phase {min_phase}ms" }
  if factors > 0 { command += " --factor 8 --factor {F64(percents[1]) / 100.0}" }

  with_tool(() => {
    printed = output_of(command, older_file_of(samples, 5, interval_ms, tail: ""))
    expect_findings(printed, judge(samples), min_phase, 5, percents)
  })
}
