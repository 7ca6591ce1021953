// Optimistic bounds on the time that better hardware could save.
import ./changes { MinPhase, is_too_brief }
import ./run { Run, Slice, exact_time_on }
import ./timeline { Chapter, time_in_phases }
import ./usage { shows_storage_wait }
import ./window { Window, is_inside }

pub table Upgrade | label: Str {
  cores           | "more cores"
  disk            | "a faster disk"
}

// How many times the cores, or the disk's speed.
pub type Factor = Hundredths where 1 <= it <= 1_000_000
pub type Hundredths = Decimal(2)

// Whether the upgrade is credited with this sample, if it's in a phase.
pub fn is_credited(upgrade: Upgrade, slice: Slice) -> Bool {
  claim result == could_help(upgrade, slice)

  match upgrade {
    :cores => slice.shows(:parallel)
    :disk =>
      slice.seen is some(seen) and seen.usage.waited_for_storage(slice.length(), seen.activity)
  }
}

// Every sample that the upgrade could help counts in a phase of any label, and none does in a gap.
spec fn credit_due(chapter: Chapter, upgrade: Upgrade) -> Int {
  if chapter.kind is :phase(_) { helped_time(chapter.slices, upgrade) } else { 0 }
}

pub spec fn full_credit(chapters: [Chapter], upgrade: Upgrade) -> Int {
  chapters.sum(chapter => credit_due(chapter, upgrade))
}

pub spec fn helped_time(slices: [Slice], upgrade: Upgrade) -> Int {
  slices.sum(slice => if could_help(upgrade, slice) { slice.end - slice.start } else { 0 })
}

pub spec fn could_help(upgrade: Upgrade, slice: Slice) -> Bool {
  seen = slice.seen else return false
  match upgrade {
    :cores => run.has_parallel_threads(slice)
    :disk => shows_storage_wait(seen.usage, slice.end - slice.start, seen.activity)
  }
}

// The milliseconds saved if all of the credited time scaled perfectly, rounded up. With no
// factor, the hardware has no limit.
pub fn bound(chapters: [Chapter], upgrade: Upgrade, factor: Factor?) -> Int {
  claim 0 <= result <= chapters.sum(chapter => phase_time(chapter))

  // This is exact, since a bound that's too low has an engineer turn down an upgrade that helps.
  claim is_best_saving(result, full_credit(chapters, upgrade), factor)

  // The opposite harm: a promise that eats into time that no number of cores can shorten.
  claim if upgrade == :cores {
    result <= chapters.sum(chapter => span(chapter) - serial_time(chapter))
  }

  // Nor can any disk shorten time in which the program made no use of one.
  claim if upgrade == :disk {
    result <= chapters.sum(chapter => span(chapter) - diskless_time(chapter))
  }

  total = time_in_phases(chapters, slice => is_credited(upgrade, slice))
  prove total == full_credit(chapters, upgrade)
  proof credit_spares_other_time(chapters)
  if factor is some(times) { saved_of(total, times) } else { total }
}

proof fn credit_spares_other_time(chapters: [Chapter]) {
  claim full_credit(chapters, :cores)
    <= chapters.sum(chapter => span(chapter) - serial_time(chapter))
  claim full_credit(chapters, :disk)
    <= chapters.sum(chapter => span(chapter) - diskless_time(chapter))

  if chapters.last() is some(last) {
    credit_spares_other_time(chapters[..chapters.size - 1])
    help_spares_other_time(last.slices)
  }
}

proof fn help_spares_other_time(slices: [Slice]) {
  spec whole = slices.sum(slice => slice.end - slice.start)
  spec serial = exact_time_on(slices, :single_threaded) + exact_time_on(slices, :waiting)
  spec diskless = slices.sum(slice => if is_diskless(slice) { slice.end - slice.start } else { 0 })

  claim 0 <= helped_time(slices, :cores) <= whole - serial
  claim 0 <= helped_time(slices, :disk) <= whole - diskless

  if slices.size > 0 { help_spares_other_time(slices[..slices.size - 1]) }
}

// While no time is too brief to label, the samples alone decide a bound. So the minimum phase
// length can't change it.
pub proof fn bound_ignores_phases(
  slices: [Slice],
  min_phase: MinPhase,
  upgrade: Upgrade,
  factor: Factor?,
) {
  require run.are_adjacent(slices)

  spec chapters = timeline.divide(slices, min_phase)

  require every chapter in chapters { chapter.kind is not :too_brief }

  claim if bound(chapters, upgrade, factor) returns saved {
    is_best_saving(saved, helped_time(slices, upgrade), factor)
  }

  credits_add_up(chapters, upgrade)
}

// The same, by the samples alone: a run with no gap in its sampling gets full credit, as soon as
// any one activity adds up to the minimum.
pub proof fn unbroken_run_gets_full_credit(
  whole: Run,
  min_phase: MinPhase,
  upgrade: Upgrade,
  factor: Factor?,
) {
  require every slice in whole.slices { slice.seen is not none }
  require not is_too_brief(whole.slices, min_phase)

  claim if bound(timeline.divide(whole.slices, min_phase), upgrade, factor) returns saved {
    is_best_saving(saved, helped_time(whole.slices, upgrade), factor)
  }

  spec chapters = timeline.divide(whole.slices, min_phase)
  prove every chapter in chapters { chapter.slices[0].seen is not none }
  prove every chapter in chapters { chapter.kind is not :unsampled }
  prove every chapter in chapters { chapter.kind is not :too_brief }
  bound_ignores_phases(whole.slices, min_phase, upgrade, factor)
}

// No hardware is credited with time outside a part, nor with more than the part's length.
pub proof fn credit_stays_in_part(
  whole: Run,
  limits: Window,
  min_phase: MinPhase,
  upgrade: Upgrade,
  factor: Factor?,
) {
  spec inside = whole.slices.filter(slice => is_inside(slice, limits))
  spec chapters = timeline.divide(limits.part_of(whole), min_phase)

  claim if bound(chapters, upgrade, factor) returns saved { saved <= helped_time(inside, upgrade) }
  claim if limits.from is some(from)
      and limits.to is some(to)
      and bound(chapters, upgrade, factor) returns saved {
    saved * 1000 <= to.micros() - from.micros()
  }

  credits_add_up(chapters, upgrade)
  if inside.size > 0 { helped_time_fits_in_span(inside, upgrade) }
}

proof fn helped_time_fits_in_span(slices: [Slice], upgrade: Upgrade) {
  require slices.size > 0 and run.are_adjacent(slices)
  claim helped_time(slices, upgrade) <= slices[slices.size - 1].end - slices[0].start

  if slices.size > 1 { helped_time_fits_in_span(slices[..slices.size - 1], upgrade) }
}

// However long a flush goes on after a heavy write, it's writing, and in a phase the bound for a
// faster disk counts it.
pub proof fn flush_gets_credit(whole: Run, from: Size, to: Size) {
  require from < to < whole.slices.size and run.can_lead_to_flush(whole.slices[from])
  require every at in from + 1..=to { run.can_be_in_flush(whole.slices[at]) }

  claim run.is_in_flush(whole.slices, to)
  claim whole.slices[to].seen?.activity == :writing and could_help(:disk, whole.slices[to])

  if from + 1 < to { flush_gets_credit(whole, from, to - 1) }
}

proof fn credits_add_up(chapters: [Chapter], upgrade: Upgrade) {
  spec helped = helped_time(chapters.flat_map(chapter => chapter.slices), upgrade)

  claim full_credit(chapters, upgrade) <= helped
  claim if every chapter in chapters { chapter.kind is not :too_brief } {
    full_credit(chapters, upgrade) == helped
  }

  if chapters.size > 0 { credits_add_up(chapters[..chapters.size - 1], upgrade) }
}

fn saved_of(time: Int, factor: Factor) -> Int {
  require time >= 0
  claim 0 <= result <= time
  claim is_best_saving(result, time, factor)

  time - time * 100 / factor.units
}

// What's left is `time / factor`, rounded down, or nothing if there's no limit.
spec fn is_best_saving(saved: Int, time: Int, factor: Factor?) -> Bool {
  times = factor else return saved == time
  (time - saved) * times.units <= time * 100 < (time - saved + 1) * times.units
}

spec fn span(chapter: Chapter) -> Int { chapter.slices.sum(slice => slice.end - slice.start) }

spec fn phase_time(chapter: Chapter) -> Int {
  if chapter.kind is :phase(_) { span(chapter) } else { 0 }
}

// Every single-threaded or waiting sample, whatever its chapter.
spec fn serial_time(chapter: Chapter) -> Int {
  exact_time_on(chapter.slices, :single_threaded) + exact_time_on(chapter.slices, :waiting)
}

spec fn diskless_time(chapter: Chapter) -> Int {
  chapter.slices.sum(slice => if is_diskless(slice) { slice.end - slice.start } else { 0 })
}

// A sample with no traffic, and no thread in uninterruptible sleep.
spec fn is_diskless(slice: Slice) -> Bool {
  used = slice.seen?.usage else return false
  used.read_bytes == 0 and used.written_bytes == 0 and used.blocked_threads == 0
}
