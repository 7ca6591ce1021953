import ./sketches { run_from, run_of, samples_of }

test "each sample adds a slice, from the sample before it" {
  expect Run().length() == 0
  expect run_of("S?P").slices.map(slice => (slice.start, slice.end, slice.seen?.activity))
    == [(0, 1000, :single_threaded), (1000, 2000, none), (2000, 3000, :parallel)]
}

// The letters of the activities of some samples in a row, each of which is `ms` long.
pub fn letters_of(samples: [Usage], ms: Int) -> Text {
  sampled = run_from(samples.flat_map(used => samples_of([(1, used)], ms)))
  sampled.slices.filter_map(slice => slice.seen?.activity.letter).join("")
}

test "a sample is judged by its own length, whatever the interval" {
  ms = each(50, 250, 2000, 86_400_000)
  samples = [
    Usage { ..usage.idle, cpu_ms: ms },
    Usage { ..usage.idle, cpu_ms: 2 * ms },
    Usage { ..usage.idle, cpu_ms: ms / 4 },
    Usage { ..usage.idle, cpu_ms: ms, read_bytes: 20_000 * ms },
    Usage { ..usage.idle, cpu_ms: ms, read_bytes: 20_000 * ms - 1 },
    Usage { ..usage.idle, written_bytes: 100 * ms },
    Usage { ..usage.idle, written_bytes: 100 * ms - 1 },
  ]
  expect letters_of(samples, ms) == "SP.RSW."
}
