import ./sketches { run_of }

test "each sample adds a slice, from the sample before it" {
  expect Run().length() == 0
  expect run_of("S?P").slices.map(slice => (slice.start, slice.end, slice.seen?.activity))
    == [(0, 1000, :single_threaded), (1000, 2000, none), (2000, 3000, :parallel)]
}

test "a long flush is still writing, but that isn't assumed across a gap" {
  flushing = Usage { ..usage.idle, blocked_threads: 1 }
  var flushed = run_of("W")
  flushed.extend_to(2000, flushing)
  flushed.extend_to(3000, flushing)
  flushed.extend_to(9000, none)
  flushed.extend_to(10_000, flushing)
  expect time_on(flushed.slices, :writing) == 3000
  expect time_on(flushed.slices, :waiting) == 1000
}

test "a sample is judged by its own length, whatever the interval" {
  ms = each(50, 250, 2000, 86_400_000)
  var sampled = Run()
  for used in [
    Usage { ..usage.idle, cpu_ms: ms },
    Usage { ..usage.idle, cpu_ms: 2 * ms },
    Usage { ..usage.idle, cpu_ms: ms / 4 },
    Usage { ..usage.idle, cpu_ms: ms, read_bytes: 20_000 * ms },
    Usage { ..usage.idle, cpu_ms: ms, read_bytes: 20_000 * ms - 1 },
    Usage { ..usage.idle, written_bytes: 100 * ms },
    Usage { ..usage.idle, written_bytes: 100 * ms - 1 },
  ] {
    sampled.extend_to(sampled.length() + ms, used)
  }

  expect sampled.slices.filter_map(slice => slice.seen?.activity.letter).join("") == "SP.RSW."
}
