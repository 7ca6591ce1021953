import ./sketches { chapters_of, run_from, samples_of }
import ./usage { idle }

// What a machine saves with more threads, and with the same.
fn saved(chapters: [Chapter], name: Str, recorded_cores: Int = 2) -> List<Int> {
  faster = Speedup(machines.parse(name), recorded_cores)
  Threads.all.map(threads => faster.saving(chapters, threads))
}

fn steady(count: Int, ms: Int, used: Usage) -> List<Chapter> {
  timeline.divide(run_from(samples_of([(count, used)], ms)).slices, ms)
}

test "each upgrade shortens its own samples, and memory shortens none" {
  chapters = chapters_of("RRRRSSSPPPPPPPP...WWW")
  expect saved(chapters, "cores=8") == [6000, 0]
  expect saved(chapters, "disk=2") == [3500, 3500]
  expect saved(chapters, "cores=8,disk=2") == [9500, 3500]
  expect saved(chapters, each("memory=1GB", "cores=2,disk=1")) == [0, 0]
}

test "no machine shortens a gap or unexplained waiting" {
  expect saved(chapters_of("??PP?WW?...."), "cores=1000000,disk=1000000") == [0, 0]
}

test "a sample counts under its own activity, whatever its phase" {
  faster = Speedup(machines.parse("cores=8,disk=2"), 2)
  chapters = chapters_of("SSSPPSSSWSSS?RR")
  expect Activity.all.map(activity => faster.saving_on(chapters, activity)) == [0, 0, 1500, 500, 0]
}

test "the sum is rounded once, and the core factor not at all" {
  // A third of 4 seconds and a third of 5 make exactly 3.
  expect saved(chapters_of("RRRRPPPPP"), "cores=6,disk=3") == [6000, 2667]
  expect saved(chapters_of("PPPP"), "cores=4", recorded_cores: 3) == [1000, 0]
}

test "a sample that both upgrades help gets the larger factor, after the cap" {
  used = Usage { ..idle, cpu_ms: 2400, queued_ms: 1200, read_bytes: 1, blocked_threads: 1 }
  chapters = steady(1, 1200, used)
  expect saved(chapters, "cores=8,disk=1.2") == [900, 400]
  expect saved(chapters, "cores=8,disk=2") == [900, 600]
  expect saved(chapters, "cores=8,disk=6") == [1000, 1000]
}

test "with no processor time, the same threads have no cap" {
  expect saved(steady(1, 1000, Usage { ..idle, queued_ms: 2000 }), "cores=20") == [900, 900]
}

test "a machine can't have fewer cores than the recording, but needn't give any" {
  expect Speedup(machines.parse("cores=3"), 4) fails :bad_cores
  expect saved(chapters_of("RRRPPP"), "disk=3", Int.max_value()) == [2000, 2000]
}

test "rounding the cap doesn't add up over many samples" {
  chapters = steady(3000, 50, Usage { ..idle, cpu_ms: 100, queued_ms: 50 })
  expect saved(chapters, "cores=4") == [75_000, 50_000]
}

test "the longest run is right to a millisecond on the smallest machine and on the largest" {
  most = 1_000_000_000_000
  chapters = steady(2, most / 2, Usage { ..idle, cpu_ms: most, queued_ms: most / 2 })
  expect saved(chapters, "cores=2", recorded_cores: 1) == [most / 2, most / 3]

  crowded = steady(1, most, Usage { ..idle, cpu_ms: most, queued_ms: most })
  expect saved(crowded, "cores=1000000,disk=1000000") == [most - 2_000_000, most / 2]
}
