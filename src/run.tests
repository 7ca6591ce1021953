import ./sketches { run_of }

test "each sample adds a slice, from the sample before it" {
  expect Run().length() == 0
  expect run_of("S?P").slices.map(slice => (slice.start, slice.end, slice.seen?.activity))
    == [(0, 1000, :single_threaded), (1000, 2000, none), (2000, 3000, :parallel)]
}

test "a long flush is still writing, but that isn't assumed across a gap" {
  flushing = Usage { ..usage.idle, blocked_threads: 1 }
  var flushed = run_of("W")
  flushed.extend_to(2000, flushing)
  flushed.extend_to(3000, flushing)
  flushed.extend_to(9000, none)
  flushed.extend_to(10_000, flushing)
  expect time_on(flushed.slices, :writing) == 3000
  expect time_on(flushed.slices, :waiting) == 1000
}
