// Proofs of the rules in NOTES.md that an estimate must always keep.
part of speedup

// No machine shortens a gap or unexplained waiting, and cores alone shorten only parallel work.
pub proof fn shortens_only_what_it_helps(
  machine: Machine,
  recorded_cores: Cores,
  faster: Speedup,
  chapters: [Chapter],
  threads: Threads,
  activity: Activity,
) {
  require is_speedup_of(faster, machine, recorded_cores)

  claim faster.saving(chapters, threads) <= chapters.sum(chapter => explained_time(chapter))
  claim if machine.disk is none {
    faster.saving(chapters, threads) <= full_credit(chapters, :cores)
  }

  claim if activity == :waiting or (machine.disk is none and activity != :parallel) {
    faster.saving_on(chapters, activity) == 0
  }

  chapters_stay_in_bounds(faster, chapters, threads, activity)
}

// What's neither a gap nor unexplained waiting.
spec fn explained_time(chapter: Chapter) -> Int {
  if chapter.kind is :phase(_) { working_time(chapter.slices) } else { 0 }
}

spec fn working_time(slices: [Slice]) -> Int {
  slices.sum(slice => if slice.seen?.activity == :waiting { 0 } else { slice.end - slice.start })
}

proof fn chapters_stay_in_bounds(
  faster: Speedup,
  chapters: [Chapter],
  threads: Threads,
  activity: Activity,
) {
  spec due = grains_due(faster, chapters, threads, none)

  claim due <= faster.grains_per_ms * chapters.sum(chapter => explained_time(chapter))
  claim if faster.by_disk == 0 { due <= faster.grains_per_ms * full_credit(chapters, :cores) }
  claim if activity == :waiting or (faster.by_disk == 0 and activity != :parallel) {
    grains_due(faster, chapters, :more, activity) == 0
  }

  if chapters.last() is some(last) {
    chapters_stay_in_bounds(faster, chapters[..chapters.size - 1], threads, activity)
    slices_stay_in_bounds(faster, last.slices, threads, activity)
  }
}

proof fn slices_stay_in_bounds(
  faster: Speedup,
  slices: [Slice],
  threads: Threads,
  activity: Activity,
) {
  spec due = slices_due(faster, slices, threads, none)

  claim due <= faster.grains_per_ms * working_time(slices)
  claim if faster.by_disk == 0 { due <= faster.grains_per_ms * helped_time(slices, :cores) }
  claim if activity == :waiting or (faster.by_disk == 0 and activity != :parallel) {
    slices_due(faster, slices, :more, activity) == 0
  }

  if slices.size > 0 {
    slices_stay_in_bounds(faster, slices[..slices.size - 1], threads, activity)
  }
}

// With more threads, one upgrade alone saves exactly the report's bound for its factor.
pub proof fn one_upgrade_saves_its_bound(
  machine: Machine,
  recorded_cores: Cores,
  faster: Speedup,
  chapters: [Chapter],
  upgrade: Upgrade,
  factor: Factor,
) {
  require is_speedup_of(faster, machine, recorded_cores)
  require match upgrade {
    :cores => machine.disk is none
      and machine.cores is some(cores)
      and cores * 100 == recorded_cores * factor.units
    :disk => machine.cores is none and machine.disk == factor
  }

  claim faster.saving(chapters, :more) == savings.bound(chapters, upgrade, factor)

  spec credit = full_credit(chapters, upgrade)
  spec due = grains_due(faster, chapters, :more, none)
  chapters_scale(faster, chapters, upgrade)
  equal_ratios_round_alike(due, faster.grains_per_ms, credit * (factor.units - 100), factor.units)
}

spec fn has_only(faster: Speedup, upgrade: Upgrade) -> Bool {
  if upgrade == :cores { faster.by_disk == 0 } else { faster.by_cores == 0 }
}

proof fn chapters_scale(faster: Speedup, chapters: [Chapter], upgrade: Upgrade) {
  require has_only(faster, upgrade)
  claim grains_due(faster, chapters, :more, none)
    == (faster.by_cores + faster.by_disk) * full_credit(chapters, upgrade)

  if chapters.last() is some(last) {
    chapters_scale(faster, chapters[..chapters.size - 1], upgrade)
    slices_scale(faster, last.slices, upgrade)
  }
}

proof fn slices_scale(faster: Speedup, slices: [Slice], upgrade: Upgrade) {
  require has_only(faster, upgrade)
  claim slices_due(faster, slices, :more, none)
    == (faster.by_cores + faster.by_disk) * helped_time(slices, upgrade)

  if slices.size > 0 { slices_scale(faster, slices[..slices.size - 1], upgrade) }
}

// Both together save at least as much as either alone, and at most the sum.
pub proof fn both_save_no_more_than_the_sum(
  machine: Machine,
  recorded_cores: Cores,
  both: Speedup,
  cores_alone: Speedup,
  disk_alone: Speedup,
  chapters: [Chapter],
) {
  spec without_disk = Machine { ..machine, disk: none }
  spec without_cores = Machine { ..machine, cores: none }

  require is_speedup_of(both, machine, recorded_cores)
  require is_speedup_of(cores_alone, without_disk, recorded_cores)
  require is_speedup_of(disk_alone, without_cores, recorded_cores)

  claim if cores_alone.saving(chapters, :more) returns by_cores
      and disk_alone.saving(chapters, :more) returns by_disk {
    max(by_cores, by_disk) <= both.saving(chapters, :more) <= by_cores + by_disk
  }

  // These save the same, but are counted in the same grains as `both`.
  spec cores = Speedup { ..both, by_disk: 0 }
  spec disk = Speedup { ..both, by_cores: 0 }
  machine_decides_saving(without_disk, recorded_cores, cores_alone, cores, chapters)
  machine_decides_saving(without_cores, recorded_cores, disk_alone, disk, chapters)
  chapters_combine(both, cores, disk, chapters)
  rounding_keeps_order(
    grains_due(cores, chapters, :more, none),
    grains_due(disk, chapters, :more, none),
    grains_due(both, chapters, :more, none),
    both.grains_per_ms,
  )
}

proof fn chapters_combine(both: Speedup, cores: Speedup, disk: Speedup, chapters: [Chapter]) {
  spec by_cores = grains_due(cores, chapters, :more, none)
  spec by_disk = grains_due(disk, chapters, :more, none)

  require cores == Speedup { ..both, by_disk: 0 } and disk == Speedup { ..both, by_cores: 0 }

  claim max(by_cores, by_disk) <= grains_due(both, chapters, :more, none) <= by_cores + by_disk

  if chapters.last() is some(last) {
    chapters_combine(both, cores, disk, chapters[..chapters.size - 1])
    slices_combine(both, cores, disk, last.slices)
  }
}

proof fn slices_combine(both: Speedup, cores: Speedup, disk: Speedup, slices: [Slice]) {
  spec by_cores = slices_due(cores, slices, :more, none)
  spec by_disk = slices_due(disk, slices, :more, none)

  require cores == Speedup { ..both, by_disk: 0 } and disk == Speedup { ..both, by_cores: 0 }

  claim max(by_cores, by_disk) <= slices_due(both, slices, :more, none) <= by_cores + by_disk

  if slices.last() is some(last) {
    slices_combine(both, cores, disk, slices[..slices.size - 1])
    prove gain_due(both, last, :more) * last.length() == max(
      gain_due(cores, last, :more) * last.length(),
      gain_due(disk, last, :more) * last.length(),
    )
  }
}

proof fn rounding_keeps_order(a: Int, b: Int, both: Int, per_ms: Int) {
  require per_ms > 0 and max(a, b) <= both <= a + b
  claim max(a.ceil_div(per_ms), b.ceil_div(per_ms)) <= both.ceil_div(per_ms)
  claim both.ceil_div(per_ms) <= a.ceil_div(per_ms) + b.ceil_div(per_ms)
}

// With more threads, the number of grains in a millisecond makes no difference.
proof fn machine_decides_saving(
  machine: Machine,
  recorded_cores: Cores,
  a: Speedup,
  b: Speedup,
  chapters: [Chapter],
) {
  require is_speedup_of(a, machine, recorded_cores) and is_speedup_of(b, machine, recorded_cores)
  claim ms_due(a, chapters, :more, none) == ms_due(b, chapters, :more, none)

  chapters_keep_proportion(a, b, chapters)
  equal_ratios_round_alike(
    grains_due(a, chapters, :more, none),
    a.grains_per_ms,
    grains_due(b, chapters, :more, none),
    b.grains_per_ms,
  )
}

spec fn are_in_proportion(a: Speedup, b: Speedup) -> Bool {
  a.by_cores * b.grains_per_ms == b.by_cores * a.grains_per_ms
    and a.by_disk * b.grains_per_ms == b.by_disk * a.grains_per_ms
}

proof fn chapters_keep_proportion(a: Speedup, b: Speedup, chapters: [Chapter]) {
  require are_in_proportion(a, b)
  claim grains_due(a, chapters, :more, none) * b.grains_per_ms
    == grains_due(b, chapters, :more, none) * a.grains_per_ms

  if chapters.last() is some(last) {
    chapters_keep_proportion(a, b, chapters[..chapters.size - 1])
    slices_keep_proportion(a, b, last.slices)
  }
}

proof fn slices_keep_proportion(a: Speedup, b: Speedup, slices: [Slice]) {
  require are_in_proportion(a, b)
  claim slices_due(a, slices, :more, none) * b.grains_per_ms
    == slices_due(b, slices, :more, none) * a.grains_per_ms

  if slices.last() is some(last) {
    slices_keep_proportion(a, b, slices[..slices.size - 1])
    prove gain_due(a, last, :more) * b.grains_per_ms == gain_due(b, last, :more) * a.grains_per_ms
  }
}

proof fn equal_ratios_round_alike(a: Int, a_per_ms: Int, b: Int, b_per_ms: Int) {
  require a_per_ms > 0 and b_per_ms > 0 and a * b_per_ms == b * a_per_ms
  claim a.ceil_div(a_per_ms) == b.ceil_div(b_per_ms)

  spec ms = a.ceil_div(a_per_ms)
  prove (ms - 1) * a_per_ms * b_per_ms < a * b_per_ms <= ms * a_per_ms * b_per_ms
}

// The run with the same threads is never shorter than the run with more, nor longer than recorded.
pub proof fn same_threads_save_no_more(faster: Speedup, chapters: [Chapter]) {
  claim 0 <= faster.saving(chapters, :same) <= faster.saving(chapters, :more)

  prove every chapter in chapters {
    slices_due(faster, chapter.slices, :same, none)
      <= slices_due(faster, chapter.slices, :more, none)
  }
}
