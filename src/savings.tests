import ./sketches { chapters_of, run_from, samples_of }
import ./usage { Usage, idle }

fn saved(sketch: Str, upgrade: Upgrade, factor: Factor? = none) -> Int {
  bound(chapters_of(sketch), upgrade, factor)
}

test "each upgrade scales its own share of the run" {
  sketch = "RRRRSSSPPPPPPPP...WWW"
  expect saved(sketch, :cores, 1) == 0
  expect saved(sketch, :cores, 1.5) == 2667
  expect saved(sketch, :cores, 4) == 6000
  expect saved(sketch, :cores) == 8000
  expect saved(sketch, :disk, 2) == 3500
  expect saved(sketch, :disk) == 7000
}

test "cores get credit for a burst in a serial phase, but not for a pause in a parallel one" {
  expect saved("PPPSSPPP..PPP", :cores) == 9000
  expect saved("SSSPPSSS...PP...", :cores) == 4000
}

test "a faster disk gets credit for brief checkpoints in another phase" {
  expect saved("PPPWPPPWPPP", :disk) == 2000
}

test "nothing gets credit for a gap or for unexplained waiting" {
  expect saved("??PP?WW?....", each(Upgrade.all)) == 0
}

test "a wait for storage is judged by the sample's own length, whatever the interval" {
  ms = each(50, 250, 2000, 60_000)
  sampled = run_from([ms * 9 / 10, ms * 9 / 10 - 1, ms].flat_map(cpu_ms => {
    samples_of([(1, Usage { ..idle, cpu_ms, read_bytes: 50_000 * ms })], ms)
  }))

  chapters = timeline.divide(sampled.slices, ms)
  expect bound(chapters, :disk, none) == ms
  expect bound(chapters, :cores, none) == 0
}
