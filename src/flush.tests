// A wait for a flush is writing, whatever the little traffic in it would make it otherwise.
import server/scenarios
import ./main { output_of, with_tool }
import ./run { letters_of, time_on }
import ./sketches {
  asleep, blocked, four_threads, four_writers, older_file_of, run_from, samples_of, sketch,
}
import ./usage { Usage, idle }

test "a long flush is still writing, but that isn't assumed across a gap" {
  flushing = Usage { ..idle, blocked_threads: 1 }
  flushed = run_from(sketch("W") + samples_of([(2, flushing), (6, none), (1, flushing)]))
  expect time_on(flushed.slices, :writing) == 3000
  expect time_on(flushed.slices, :waiting) == 1000
}

test "a flush is judged by each sample's own length, and leaves work as it is" {
  ms = each(50, 250, 2000, 86_400_000)
  writers = Usage { ..idle, cpu_ms: 4 * ms, written_bytes: 20_000 * ms }
  slower = Usage { ..writers, written_bytes: 20_000 * ms - 1 }
  flushing = Usage { ..idle, blocked_threads: 1, read_bytes: 1 }
  fullest = Usage { ..flushing, cpu_ms: 1, queued_ms: ms / 2 - 2, read_bytes: 1000 * ms - 1 }

  expect letters_of([writers, fullest, flushing], ms) == "PWW"
  expect letters_of([slower, flushing], ms) == "PR"
  expect letters_of([writers, Usage { ..fullest, read_bytes: 1000 * ms }, flushing], ms) == "PRR"
  expect letters_of([writers, Usage { ..fullest, cpu_ms: 2 }, flushing], ms) == "PSR"
  expect letters_of([writers, Usage { ..flushing, queued_ms: 2 * ms }, flushing], ms) == "PPR"

  // The sample that ends one flush can begin the next.
  expect letters_of([writers, flushing, writers, flushing], ms) == "PWPW"
}

test "a flush is writing, though the file system reads a little meanwhile" with scenarios {
  with_tool(() => {
    samples = samples_of([
      (20, four_writers),
      (40, Usage { ..blocked, read_bytes: 8192, written_bytes: 8192 }),
    ])
    expect output_of("report cone", older_file_of(samples)) == """
      solver
      Started 2027-01-01T00:00:00Z, and exited with code 0 after 0:01:00.0.
      Sampled every 1s. The minimum phase length is 10s.

      phase   |PPPPPPPPPPPPPPPPPPPPWWWWWWWWWWWWWWWWWWWWWWWWWWWWWWWWWWWWWWWW| 0:01:00.0
      cores   |████████████████████                                        | 2.0
      threads |████████████████████                                        | 4.0
      memory  |████████████████████████████████████████████████████████████| 500.0 MB
      read    |                    ████████████████████████████████████████| 8.2 kB/s
      written |████████████████████                                        | 400.0 MB/s
      R reading, S single-threaded work, P parallel work, W writing, . unexplained waiting, ? gap

           from     length  phase          cores  threads    memory      read   written
      0:00:00.0  0:00:20.0  parallel work    2.0      4.0  500.0 MB       0 B    8.0 GB
      0:00:20.0  0:00:40.0  writing          0.0      0.0  500.0 MB  327.7 kB  327.7 kB

      Most that could be saved  2x                 4x                 no limit
      by more cores             0:00:10.0 (16.7%)  0:00:15.0 (25.0%)  0:00:20.0 (33.3%)
      by a faster disk          0:00:20.0 (33.3%)  0:00:30.0 (50.0%)  0:00:40.0 (66.7%)

      A faster disk could save the most, if the transfers wait for nothing else.

      """
  })
}

test "a flush with no traffic is writing, even after parallel work" with scenarios {
  with_tool(() => {
    samples = samples_of([
      (19, four_threads),
      (1, Usage { ..four_threads, written_bytes: 1_500_000_000 }),
      (40, blocked),
    ])
    expect output_of("report cone", older_file_of(samples)) == """
      solver
      Started 2027-01-01T00:00:00Z, and exited with code 0 after 0:01:00.0.
      Sampled every 1s. The minimum phase length is 10s.

      phase   |PPPPPPPPPPPPPPPPPPPPWWWWWWWWWWWWWWWWWWWWWWWWWWWWWWWWWWWWWWWW| 0:01:00.0
      cores   |████████████████████                                        | 2.0
      threads |████████████████████                                        | 4.0
      memory  |████████████████████████████████████████████████████████████| 500.0 MB
      read    |                                                            | 0 B/s
      written |                   █                                        | 1.5 GB/s
      R reading, S single-threaded work, P parallel work, W writing, . unexplained waiting, ? gap

           from     length  phase          cores  threads    memory  read  written
      0:00:00.0  0:00:20.0  parallel work    2.0      4.0  500.0 MB   0 B   1.5 GB
      0:00:20.0  0:00:40.0  writing          0.0      0.0  500.0 MB   0 B      0 B

      Most that could be saved  2x                 4x                 no limit
      by more cores             0:00:10.0 (16.7%)  0:00:15.0 (25.0%)  0:00:20.0 (33.3%)
      by a faster disk          0:00:20.0 (33.3%)  0:00:30.0 (50.0%)  0:00:40.0 (66.7%)

      A faster disk could save the most, if the transfers wait for nothing else.

      """
  })
}

test "a flush only follows writes of 20 MB/s that outweigh the reads" with scenarios {
  with_tool(() => {
    samples = samples_of([
      (10, Usage { ..four_threads, written_bytes: 20_000_000 }),
      (10, blocked),
      (10, Usage { ..four_threads, written_bytes: 19_999_999 }),
      (10, blocked),
      (10, Usage { ..four_writers, read_bytes: 400_000_000 }),
      (10, blocked),
    ])
    expect output_of("report cone", older_file_of(samples)) == """
      solver
      Started 2027-01-01T00:00:00Z, and exited with code 0 after 0:01:00.0.
      Sampled every 1s. The minimum phase length is 10s.

      phase   |PPPPPPPPPPWWWWWWWWWWPPPPPPPPPP..........PPPPPPPPPP..........| 0:01:00.0
      cores   |██████████          ██████████          ██████████          | 2.0
      threads |██████████          ██████████          ██████████          | 4.0
      memory  |████████████████████████████████████████████████████████████| 500.0 MB
      read    |                                        ██████████          | 400.0 MB/s
      written |                                        ██████████          | 400.0 MB/s
      R reading, S single-threaded work, P parallel work, W writing, . unexplained waiting, ? gap

           from     length  phase                cores  threads    memory    read   written
      0:00:00.0  0:00:10.0  parallel work          2.0      4.0  500.0 MB     0 B  200.0 MB
      0:00:10.0  0:00:10.0  writing                0.0      0.0  500.0 MB     0 B       0 B
      0:00:20.0  0:00:10.0  parallel work          2.0      4.0  500.0 MB     0 B  200.0 MB
      0:00:30.0  0:00:10.0  unexplained waiting    0.0      0.0  500.0 MB     0 B       0 B
      0:00:40.0  0:00:10.0  parallel work          2.0      4.0  500.0 MB  4.0 GB    4.0 GB
      0:00:50.0  0:00:10.0  unexplained waiting    0.0      0.0  500.0 MB     0 B       0 B

      Most that could be saved  2x                 4x                 no limit
      by more cores             0:00:15.0 (25.0%)  0:00:22.5 (37.5%)  0:00:30.0 (50.0%)
      by a faster disk          0:00:05.0 (8.3%)   0:00:07.5 (12.5%)  0:00:10.0 (16.7%)

      More cores could save the most, if the parallel work scales perfectly.

      """
  })
}

test "reads of 1 MB/s end a flush for good" with scenarios {
  with_tool(() => {
    samples = samples_of([
      (10, four_writers),
      (20, Usage { ..blocked, read_bytes: 999_999 }),
      (10, Usage { ..blocked, read_bytes: 1_000_000 }),
      (20, Usage { ..blocked, read_bytes: 8192 }),
    ])
    expect output_of("report cone", older_file_of(samples)) == """
      solver
      Started 2027-01-01T00:00:00Z, and exited with code 0 after 0:01:00.0.
      Sampled every 1s. The minimum phase length is 10s.

      phase   |PPPPPPPPPPWWWWWWWWWWWWWWWWWWWWRRRRRRRRRRRRRRRRRRRRRRRRRRRRRR| 0:01:00.0
      cores   |██████████                                                  | 2.0
      threads |██████████                                                  | 4.0
      memory  |████████████████████████████████████████████████████████████| 500.0 MB
      read    |          ██████████████████████████████                    | 1.0 MB/s
      written |██████████                                                  | 400.0 MB/s
      R reading, S single-threaded work, P parallel work, W writing, . unexplained waiting, ? gap

           from     length  phase          cores  threads    memory     read  written
      0:00:00.0  0:00:10.0  parallel work    2.0      4.0  500.0 MB      0 B   4.0 GB
      0:00:10.0  0:00:20.0  writing          0.0      0.0  500.0 MB  20.0 MB      0 B
      0:00:30.0  0:00:30.0  reading          0.0      0.0  500.0 MB  10.2 MB      0 B

      Most that could be saved  2x                 4x                 no limit
      by more cores             0:00:05.0 (8.3%)   0:00:07.5 (12.5%)  0:00:10.0 (16.7%)
      by a faster disk          0:00:25.0 (41.7%)  0:00:37.5 (62.5%)  0:00:50.0 (83.3%)

      A faster disk could save the most, if the transfers wait for nothing else.

      """
  })
}

test "a gap ends a flush, and so does a sample with no blocked thread" with scenarios {
  with_tool(() => {
    samples = samples_of([
      (10, four_writers),
      (5, none),
      (10, blocked),
      (10, four_writers),
      (1, asleep),
      (24, blocked),
    ])
    expect output_of("report cone", older_file_of(samples)) == """
      solver
      Started 2027-01-01T00:00:00Z, and exited with code 0 after 0:01:00.0.
      Sampled every 1s. The minimum phase length is 10s.

      phase   |PPPPPPPPPP?????..........PPPPPPPPPP.........................| 0:01:00.0
      cores   |██████████?????          ██████████                         | 2.0
      threads |██████████?????          ██████████                         | 4.0
      memory  |██████████?????█████████████████████████████████████████████| 500.0 MB
      read    |          ?????                                             | 0 B/s
      written |██████████?????          ██████████                         | 400.0 MB/s
      R reading, S single-threaded work, P parallel work, W writing, . unexplained waiting, ? gap

           from     length  phase                cores  threads    memory  read  written
      0:00:00.0  0:00:10.0  parallel work          2.0      4.0  500.0 MB   0 B   4.0 GB
      0:00:10.0  0:00:05.0  gap: not sampled
      0:00:15.0  0:00:10.0  unexplained waiting    0.0      0.0  500.0 MB   0 B      0 B
      0:00:25.0  0:00:10.0  parallel work          2.0      4.0  500.0 MB   0 B   4.0 GB
      0:00:35.0  0:00:25.0  unexplained waiting    0.0      0.0  500.0 MB   0 B      0 B

      Most that could be saved  2x                 4x                 no limit
      by more cores             0:00:10.0 (16.7%)  0:00:15.0 (25.0%)  0:00:20.0 (33.3%)
      by a faster disk          0:00:00.0 (0.0%)   0:00:00.0 (0.0%)   0:00:00.0 (0.0%)

      More cores could save the most, if the parallel work scales perfectly.
      0:00:05.0 (8.3%) wasn't sampled, and the bounds leave it out.

      """
  })
}
