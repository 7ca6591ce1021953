import server/scenarios
import ./main { output_of, with_tool }
import ./sketches { older_file_of, one_thread, run_from, run_of, samples_of }
import ./usage { Usage, idle }

fn memory_steps(megabytes: [Int]) -> List<Size> {
  samples = megabytes.flat_map(size => {
    samples_of([(1, Usage { ..one_thread, memory_bytes: size * 1_000_000 })])
  })

  find(run_from(samples).slices, :single_threaded, 3000)
}

test "a lasting change in threads or memory is a step, up or down" {
  expect find(run_of("PPPPQQQPPPP").slices, :parallel, 3000) == [4, 7]
  expect find(run_of("MMMMSSSS").slices, :single_threaded, 3000) == [4]
}

test "a brief interruption neither makes a step nor hides one" {
  expect find(run_of("QQQQ..QQQQ").slices, :parallel, 3000) == []
  expect find(run_of("PPP.PQ.QQQ").slices, :parallel, 3000) == [5]
}

test "a sample that straddles a step joins the nearer level" {
  expect memory_steps([400, 400, 400, 550, 800, 800, 800]) == [4]
  expect memory_steps([400, 400, 400, 550, 650, 650, 650]) == [3]
}

test "a spike, a slow climb and a small difference aren't steps" {
  expect memory_steps([200, 200, 200, 200, 90_000, 90_000, 200, 200, 200, 200]) == []
  expect memory_steps(List.filled_by(100, i => i * 40)) == []
  expect memory_steps([1, 1, 1, 1, 100, 100, 100, 100]) == []
  expect memory_steps([1000, 1000, 1000, 1000, 1499, 1499, 1499, 1499]) == []
}

// A sample of `ms` with this level, in hundredths of a core, in MB or in MB/s.
fn at_level(measure: Measure, level: Int, ms: Int) -> Usage {
  busy = Usage { ..idle, cpu_ms: 20 * ms }
  match measure {
    :busy_cores => Usage { ..busy, cpu_ms: level * ms / 100, queued_ms: (2000 - level) * ms / 100 }
    :active_threads => Usage { ..busy, cpu_ms: 0, queued_ms: level * ms / 100 }
    :memory => Usage { ..busy, memory_bytes: level * 1_000_000 }
    :read_rate => Usage { ..busy, read_bytes: level * 1000 * ms }
    :write_rate => Usage { ..busy, written_bytes: level * 1000 * ms }
  }
}

// The steps in parallel work that has each level for its count of samples.
fn steps_in(measure: Measure, levels: [(Int, Int)], ms: Int, min_samples: Int) -> List<Size> {
  samples =
    levels.flat_map(((level, count)) => samples_of([(count, at_level(measure, level, ms))], ms))
  find(run_from(samples).slices, :parallel, min_samples * ms)
}

test "each measure steps from exactly its ratio and its smallest difference, at any interval" {
  (measure, low, high) = each(
    (Measure.busy_cores, 100, 175),
    (Measure.busy_cores, 400, 600),
    (Measure.active_threads, 400, 600),
    (Measure.memory, 100, 200),
    (Measure.memory, 400, 600),
    (Measure.read_rate, 5, 15),
    (Measure.read_rate, 400, 600),
    (Measure.write_rate, 5, 15),
    (Measure.write_rate, 400, 600),
  )
  ms = each(100, 1000, 60_000)
  expect steps_in(measure, [(low, 5), (high, 5), (low, 5)], ms, 3) == [5, 10]
  expect steps_in(measure, [(low, 5), (high - 1, 5), (low, 5)], ms, 3) == []
}

test "a change of level that's shorter than the minimum is never a step, wherever it is" {
  measure = each(Measure.all)
  (usual, changed) = each((200, 1600), (1600, 200))
  minimum = each(2, 10, 40)
  before = each(0, 1, minimum, 3 * minimum)
  levels = [(usual, before), (changed, minimum - 1), (usual, 3 * minimum - before)]
  expect steps_in(measure, levels, 1000, minimum) == []
}

test "a report begins a phase at a step in memory, and not at a spike" with scenarios {
  with_tool(() => {
    samples = samples_of([
      (14, Usage { ..one_thread, memory_bytes: 1_000_000_000 }),
      (3, Usage { ..one_thread, memory_bytes: 8_000_000_000 }),
      (13, Usage { ..one_thread, memory_bytes: 1_000_000_000 }),
      (30, Usage { ..one_thread, memory_bytes: 4_000_000_000 }),
    ])
    file = older_file_of(samples, tail: `{"end":{"killed":9}}` + "\n")
    expect output_of("report cone", file) == """
      solver
      Started 2027-01-01T00:00:00Z, and was killed by signal 9 after 0:01:00.0.
      Sampled every 1s. The minimum phase length is 10s.

      phase   |SSSSSSSSSSSSSSSSSSSSSSSSSSSSSSSSSSSSSSSSSSSSSSSSSSSSSSSSSSSS| 0:01:00.0
      cores   |████████████████████████████████████████████████████████████| 1.0
      threads |████████████████████████████████████████████████████████████| 1.0
      memory  |▁▁▁▁▁▁▁▁▁▁▁▁▁▁███▁▁▁▁▁▁▁▁▁▁▁▁▁▄▄▄▄▄▄▄▄▄▄▄▄▄▄▄▄▄▄▄▄▄▄▄▄▄▄▄▄▄▄| 8.0 GB
      read    |                                                            | 0 B/s
      written |                                                            | 0 B/s
      R reading, S single-threaded work, P parallel work, W writing, . unexplained waiting, ? gap

           from     length  phase                 cores  threads  memory  read  written
      0:00:00.0  0:00:30.0  single-threaded work    1.0      1.0  8.0 GB   0 B      0 B
      0:00:30.0  0:00:30.0  single-threaded work    1.0      1.0  4.0 GB   0 B      0 B

      Most that could be saved  2x                4x                no limit
      by more cores             0:00:00.0 (0.0%)  0:00:00.0 (0.0%)  0:00:00.0 (0.0%)
      by a faster disk          0:00:00.0 (0.0%)  0:00:00.0 (0.0%)  0:00:00.0 (0.0%)

      In these phases, neither more cores nor a faster disk could save 1% of the run.

      """
  })
}
