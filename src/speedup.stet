// The time that more cores and a faster disk would save together.
part speedup_rules

import ./machines { Machine, Problem }
import ./run { Slice }
import ./savings { Factor, Upgrade, could_help, full_credit, helped_time, is_credited }
import ./timeline { Chapter }
import ./usage { Activity, Cores, Usage }

pub table Threads | label: Str {
  more            | "more threads"
  same            | "the same threads"
}

// A millisecond is cut into grains, and each upgrade saves so many of them. Both factors divide
// their number evenly, so with more threads nothing is rounded until the end.
pub type Speedup { grains_per_ms: i128, by_cores: i128, by_disk: i128 }
  where grains_per_ms > 0 and 0 <= by_cores <= grains_per_ms and 0 <= by_disk <= grains_per_ms

// The cap for the same threads is rounded to a grain. This makes a grain so small that the longest
// run loses under a millisecond to that, while its grains still fit in an i128.
const fineness = 10_000_000_000

// Fails if the machine has fewer cores than the recording.
pub fn Speedup.new(machine: Machine, recorded_cores: Cores) -> Speedup {
  claim fails == (machine.cores is some(given) and given < recorded_cores)
  claim if succeeds { is_speedup_of(result, machine, recorded_cores) }

  (cores, before) = if machine.cores is some(given) { (given, recorded_cores) } else { (1, 1) }
  if cores < before { fail Problem.bad_cores }

  disk = machine.disk?.units else 100
  Speedup {
    grains_per_ms: i128(cores) * disk * fineness,
    by_cores: i128(cores - before) * disk * fineness,
    by_disk: i128(cores) * (disk - 100) * fineness,
  }
}

// An upgrade leaves a millisecond divided by its factor, and one that's left out saves nothing.
pub spec fn is_speedup_of(faster: Speedup, machine: Machine, recorded_cores: Int) -> Bool {
  cores = machine.cores else recorded_cores
  disk_percent = machine.disk?.units else 100
  (faster.grains_per_ms - faster.by_cores) * cores == faster.grains_per_ms * recorded_cores
    and (faster.grains_per_ms - faster.by_disk) * disk_percent == faster.grains_per_ms * 100
}

// The milliseconds saved, rounded up, so that what's left of the run is rounded down.
pub fn Speedup.saving(self, chapters: [Chapter], threads: Threads) -> Int {
  claim result >= 0
  claim result == ms_due(self, chapters, threads, none)

  @to_ms(@grains_saved(chapters, threads, none))
}

// The same for the samples of one activity, with more threads.
pub fn Speedup.saving_on(self, chapters: [Chapter], activity: Activity) -> Int {
  claim result == ms_due(self, chapters, :more, activity)

  @to_ms(@grains_saved(chapters, :more, activity))
}

fn Speedup.to_ms(self, grains: i128) -> Int {
  proved require grains >= 0
  claim result >= 0 and result == rounded_up(grains, @grains_per_ms)

  Int((grains + @grains_per_ms - 1) / @grains_per_ms)
}

fn Speedup.grains_saved(self, chapters: [Chapter], threads: Threads, only: Activity?) -> i128 {
  claim result >= 0 and result == grains_due(self, chapters, threads, only)

  var total: i128 = 0
  for chapter in chapters {
    if chapter.kind is not :phase(_) { continue }
    for slice in chapter.slices {
      if only is some(activity) and not slice.shows(activity) { continue }
      total += @gain(slice, threads) * slice.length()
    }
  }

  total
}

// The grains saved of each millisecond of a sample in a phase. The larger factor saves more.
fn Speedup.gain(self, slice: Slice, threads: Threads) -> i128 {
  claim result >= 0 and result == gain_due(self, slice, threads)

  seen = slice.seen else return 0
  by_cores = if seen.activity == :parallel { @core_gain(seen.usage, threads) } else { 0 }
  by_disk = if is_credited(:disk, slice) { @by_disk } else { 0 }
  max(by_cores, by_disk)
}

fn Speedup.core_gain(self, used: Usage, threads: Threads) -> i128 {
  proved require used.cpu_ms + used.queued_ms > 0

  match threads {
    :more => @by_cores
    // A factor of active threads over busy cores saves just the share spent waiting for a core.
    :same => min(@by_cores, @grains_per_ms * used.queued_ms / (used.cpu_ms + used.queued_ms))
  }
}

// The rule in NOTES.md, by the report's own tests of what each upgrade is credited with.
spec fn gain_due(faster: Speedup, slice: Slice, threads: Threads) -> Int {
  used = slice.seen?.usage else return 0
  by_disk = if could_help(:disk, slice) { faster.by_disk } else { 0 }
  if not could_help(:cores, slice) { return by_disk }
  if threads == :more or used.cpu_ms == 0 { return max(faster.by_cores, by_disk) }

  active_ms = used.cpu_ms + used.queued_ms
  left_at_cap = (faster.grains_per_ms * used.cpu_ms + active_ms - 1) / active_ms
  max(min(faster.by_cores, faster.grains_per_ms - left_at_cap), by_disk)
}

spec fn slices_due(faster: Speedup, slices: [Slice], threads: Threads, only: Activity?) -> Int {
  slices.sum(slice => {
    is_counted = only is none or slice.seen?.activity == only
    if is_counted { gain_due(faster, slice, threads) * (slice.end - slice.start) } else { 0 }
  })
}

spec fn grains_due(faster: Speedup, chapters: [Chapter], threads: Threads, only: Activity?) -> Int {
  chapters.sum(chapter => {
    if chapter.kind is :phase(_) { slices_due(faster, chapter.slices, threads, only) } else { 0 }
  })
}

spec fn ms_due(faster: Speedup, chapters: [Chapter], threads: Threads, only: Activity?) -> Int {
  rounded_up(grains_due(faster, chapters, threads, only), faster.grains_per_ms)
}

spec fn rounded_up(grains: Int, per_ms: Int) -> Int {
  if per_ms > 0 { grains.ceil_div(per_ms) } else { 0 }
}
