// The time that more cores and a faster disk would save together.
import ./machines { Machine, Problem }
import ./recording
import ./run { Slice }
import ./savings
import ./timeline { Chapter }
import ./usage { Activity, Usage }

pub table Threads | label: Str {
  more            | "more threads"
  same            | "the same threads"
}

// Each upgrade saves so many of a millisecond's `parts`. Both factors divide those evenly, so with
// more threads nothing is rounded until the end.
pub type Speedup { parts: i128, by_cores: i128, by_disk: i128 }
  where parts > 0 and 0 <= by_cores <= parts and 0 <= by_disk <= parts

// The cap for the same threads is rounded to a part. This makes a part so small that the longest
// run loses under a millisecond to that, while its parts still fit in an i128.
const fineness = 10_000_000_000

// Fails if the machine has fewer cores than the recording.
pub fn Speedup.new(machine: Machine, recorded_cores: recording.Cores) -> Speedup {
  (cores, before) = if machine.cores is some(given) { (given, recorded_cores) } else { (1, 1) }
  if cores < before { fail Problem.bad_cores }

  disk = machine.disk?.units else 100
  Speedup {
    parts: i128(cores) * disk * fineness,
    by_cores: i128(cores - before) * disk * fineness,
    by_disk: i128(cores) * (disk - 100) * fineness,
  }
}

// The milliseconds saved, rounded up, so that what's left of the run is rounded down.
pub fn Speedup.saving(self, chapters: [Chapter], threads: Threads) -> Int {
  @to_ms(@parts_saved(chapters, threads, none))
}

// The same for the samples of one activity, with more threads.
pub fn Speedup.saving_on(self, chapters: [Chapter], activity: Activity) -> Int {
  @to_ms(@parts_saved(chapters, :more, activity))
}

fn Speedup.to_ms(self, parts: i128) -> Int { Int((parts + @parts - 1) / @parts) }

fn Speedup.parts_saved(self, chapters: [Chapter], threads: Threads, only: Activity?) -> i128 {
  var total: i128 = 0
  for chapter in chapters {
    if chapter.kind is not :phase(_) { continue }
    for slice in chapter.slices {
      if only is some(activity) and not slice.shows(activity) { continue }
      total += @gain(slice, threads) * slice.length()
    }
  }

  total
}

// The parts saved of each millisecond of a sample in a phase. The larger factor saves more.
fn Speedup.gain(self, slice: Slice, threads: Threads) -> i128 {
  seen = slice.seen else return 0
  by_cores = if seen.activity == :parallel { @core_gain(seen.usage, threads) } else { 0 }
  by_disk = if savings.waited_for_storage(slice) { @by_disk } else { 0 }
  max(by_cores, by_disk)
}

fn Speedup.core_gain(self, used: Usage, threads: Threads) -> i128 {
  proved require used.cpu_ms + used.queued_ms > 0

  match threads {
    :more => @by_cores
    // A factor of active threads over busy cores saves just the share spent waiting for a core.
    :same => min(@by_cores, @parts * used.queued_ms / (used.cpu_ms + used.queued_ms))
  }
}
