import ./sketches { run_from, run_of, samples_of, sketch }

test "each sample adds a slice, from the sample before it" {
  expect Run().length() == 0
  expect run_of("S?P").slices.map(slice => (slice.start, slice.end, slice.seen?.activity))
    == [(0, 1000, :single_threaded), (1000, 2000, none), (2000, 3000, :parallel)]
}

test "a long flush is still writing, but that isn't assumed across a gap" {
  flushing = Usage { ..usage.idle, blocked_threads: 1 }
  flushed = run_from(sketch("W") + samples_of([(2, flushing), (6, none), (1, flushing)]))
  expect time_on(flushed.slices, :writing) == 3000
  expect time_on(flushed.slices, :waiting) == 1000
}

// The letters of the activities of some samples in a row, each of which is `ms` long.
fn letters_of(samples: [Usage], ms: Int) -> Text {
  sampled = run_from(samples.flat_map(used => samples_of([(1, used)], ms)))
  sampled.slices.filter_map(slice => slice.seen?.activity.letter).join("")
}

test "a flush is judged by each sample's own length, and leaves work as it is" {
  ms = each(50, 250, 2000, 86_400_000)
  writers = Usage { ..usage.idle, cpu_ms: 4 * ms, written_bytes: 20_000 * ms }
  slower = Usage { ..writers, written_bytes: 20_000 * ms - 1 }
  blocked = Usage { ..usage.idle, blocked_threads: 1, read_bytes: 1 }
  fullest = Usage { ..blocked, cpu_ms: 1, queued_ms: ms / 2 - 2, read_bytes: 1000 * ms - 1 }

  expect letters_of([writers, fullest, blocked], ms) == "PWW"
  expect letters_of([slower, blocked], ms) == "PR"
  expect letters_of([writers, Usage { ..fullest, read_bytes: 1000 * ms }, blocked], ms) == "PRR"
  expect letters_of([writers, Usage { ..fullest, cpu_ms: 2 }, blocked], ms) == "PSR"
  expect letters_of([writers, Usage { ..blocked, queued_ms: 2 * ms }, blocked], ms) == "PPR"

  // The sample that ends one flush can begin the next.
  expect letters_of([writers, blocked, writers, blocked], ms) == "PWPW"
}

test "a sample is judged by its own length, whatever the interval" {
  ms = each(50, 250, 2000, 86_400_000)
  samples = [
    Usage { ..usage.idle, cpu_ms: ms },
    Usage { ..usage.idle, cpu_ms: 2 * ms },
    Usage { ..usage.idle, cpu_ms: ms / 4 },
    Usage { ..usage.idle, cpu_ms: ms, read_bytes: 20_000 * ms },
    Usage { ..usage.idle, cpu_ms: ms, read_bytes: 20_000 * ms - 1 },
    Usage { ..usage.idle, written_bytes: 100 * ms },
    Usage { ..usage.idle, written_bytes: 100 * ms - 1 },
  ]
  expect letters_of(samples, ms) == "SP.RSW."
}
