// Optimistic bounds on the time that better hardware could save.
import ./run { Slice, exact_time_on }
import ./timeline { Chapter }

pub table Upgrade | label: Str {
  cores           | "more cores"
  disk            | "a faster disk"
}

// How many times the cores, or the disk's speed.
pub type Factor = Decimal(2) where 1 <= it <= 1_000_000

// The time in a chapter that the upgrade might shorten.
fn improvable_time(chapter: Chapter, upgrade: Upgrade) -> Int {
  claim 0 <= result <= phase_time(chapter)
  claim if upgrade == :cores { result == parallel_time(chapter) }
  claim if upgrade == :cores { result <= span(chapter) - serial_time(chapter) }

  :phase(activity) = chapter.kind else return 0
  match upgrade {
    :cores => if activity == :parallel { run.time_on(chapter.slices, :parallel) } else { 0 }
    :disk => chapter.slices.sum(slice => if waited_for_storage(slice) { slice.length() } else { 0 })
  }
}

// Parallel work inside a parallel phase.
spec fn parallel_time(chapter: Chapter) -> Int {
  if chapter.kind == :phase(:parallel) { exact_time_on(chapter.slices, :parallel) } else { 0 }
}

fn waited_for_storage(slice: Slice) -> Bool {
  slice.seen is some(seen) and seen.usage.waited_for_storage(slice.length(), seen.activity)
}

// The milliseconds saved if all of the improvable time scaled perfectly, rounded up. With no
// factor, the hardware has no limit.
pub fn bound(chapters: [Chapter], upgrade: Upgrade, factor: Factor?) -> Int {
  claim 0 <= result <= chapters.sum(chapter => phase_time(chapter))
  claim if upgrade == :cores { result <= chapters.sum(chapter => parallel_time(chapter)) }

  // The harm: a promise that eats into time that no number of cores can shorten.
  claim if upgrade == :cores {
    result <= chapters.sum(chapter => span(chapter) - serial_time(chapter))
  }

  var total = 0
  for at, chapter in chapters {
    invariant 0 <= total <= chapters[..at].sum(each => phase_time(each))
    invariant if upgrade == :cores {
      total == chapters[..at].sum(each => parallel_time(each))
        and total <= chapters[..at].sum(each => span(each) - serial_time(each))
    }

    total += improvable_time(chapter, upgrade)
  }

  if factor is some(times) { saved_of(total, times) } else { total }
}

fn saved_of(time: Int, factor: Factor) -> Int {
  require time >= 0
  claim 0 <= result <= time

  // What's left is `time / factor`, rounded down.
  claim (time - result) * factor.units <= time * 100 < (time - result + 1) * factor.units

  time - time * 100 / factor.units
}

spec fn span(chapter: Chapter) -> Int { chapter.slices.sum(slice => slice.end - slice.start) }

spec fn phase_time(chapter: Chapter) -> Int {
  if chapter.kind is :phase(_) { span(chapter) } else { 0 }
}

// All of a single-threaded or waiting phase, and every such moment in any other chapter.
spec fn serial_time(chapter: Chapter) -> Int {
  if chapter.kind is :phase(:single_threaded) | :phase(:waiting) { return span(chapter) }
  exact_time_on(chapter.slices, :single_threaded) + exact_time_on(chapter.slices, :waiting)
}
