// A run as a row of slices, each from one sample to the next.
import ./usage { Activity, Measure, Millis, Usage, activity_due }

pub data Observation { usage: Usage, activity: Activity }

// `seen` is none if this time wasn't sampled.
pub type Slice {
  pub readonly start: Millis,
  pub readonly end: Millis,
  pub readonly seen: Observation?,
} where start < end
  // Wherever a slice goes, its activity is one that its own usage and length allow.
  claim if @seen is some(seen) { usage.is_possible(seen.activity, seen.usage, @end - @start) }

pub fn Slice.length(self) -> Millis { @end - @start }

pub fn Slice.is_sampled(self) -> Bool { @seen is not none }

pub fn Slice.shows(self, activity: Activity) -> Bool {
  @seen is some(seen) and seen.activity == activity
}

// Parallel work by the rule in NOTES.md, with numbers of its own.
pub spec fn has_parallel_threads(slice: Slice) -> Bool {
  used = slice.seen?.usage else return false
  2 * (used.cpu_ms + used.queued_ms) >= 3 * (slice.end - slice.start)
}

// From the start of the first slice to the end of the last. There has to be one.
pub fn length_of(slices: [Slice]) -> Int { slices[slices.size - 1].end - slices[0].start }

// The time of the slices that `is_counted` picks.
pub inline fn time_where(slices: [Slice], is_counted: fn(Slice) -> Bool) -> Int {
  slices.sum(slice => if is_counted(slice) { slice.length() } else { 0 })
}

// How long these slices spent on an activity.
pub fn time_on(slices: [Slice], activity: Activity) -> Int {
  claim result == exact_time_on(slices, activity)

  time_where(slices, slice => slice.shows(activity))
}

pub spec fn exact_time_on(slices: [Slice], activity: Activity) -> Int {
  slices.sum(slice => if slice.seen?.activity == activity { slice.end - slice.start } else { 0 })
}

// For each n, how long the first n slices spent on an activity.
pub fn running_totals(slices: [Slice], activity: Activity) -> List<Int> {
  claim are_running_totals(result, slices, activity)

  var totals: List<Int> = [0]
  for at, slice in slices {
    totals.push(totals[at] + if slice.shows(activity) { slice.length() } else { 0 })
  }

  totals
}

pub spec fn are_running_totals(totals: [Int], slices: [Slice], activity: Activity) -> Bool {
  totals.size == slices.size + 1
    and every n in 0..totals.size { totals[n] == exact_time_on(slices[..n], activity) }
}

// The average level over the time that was sampled. Some of it has to have been.
pub fn mean(slices: [Slice], measure: Measure) -> F64 {
  require slices.any(slice => slice.is_sampled())

  var area = 0.0, time = 0.0
  for slice in slices {
    seen = slice.seen else continue
    area += seen.usage.level(measure, slice.length()) * F64(slice.length())
    time += F64(slice.length())
  }

  area / time
}

// A machine that's bought with this much memory has room for every sample. It's 0 if there are
// none.
pub fn peak_memory(slices: [Slice]) -> Size {
  claim every slice in slices {
    if slice.seen is some(seen) { seen.usage.memory_bytes <= result }
  }

  claim if any slice in slices { slice.seen is not none } {
    any slice in slices { slice.seen?.usage.memory_bytes == result }
  } else {
    result == 0
  }

  slices.filter_map(slice => slice.seen?.usage.memory_bytes).max() else 0
}

// Each slice begins where the one before it ends.
pub spec fn are_adjacent(slices: [Slice]) -> Bool {
  every i in 1..slices.size { slices[i - 1].end == slices[i].start }
}

// So no two overlap.
pub proof fn never_overlap(slices: [Slice]) {
  require are_adjacent(slices)
  claim every j in 0..slices.size {
    every i in 0..j { slices[i].end <= slices[j].start }
  }

  if slices.size > 1 { never_overlap(slices[..slices.size - 1]) }
}

pub proof fn time_fits_in_span(slices: [Slice], activity: Activity) {
  require slices.size > 0 and are_adjacent(slices)
  claim slices[0].start < slices[slices.size - 1].end
  claim exact_time_on(slices, activity) <= slices[slices.size - 1].end - slices[0].start

  if slices.size > 1 { time_fits_in_span(slices[..slices.size - 1], activity) }
}

pub spec fn can_lead_to_flush(slice: Slice) -> Bool {
  slice.seen is some(seen) and usage.writes_enough_to_flush(seen.usage, slice.end - slice.start)
}

pub spec fn can_be_in_flush(slice: Slice) -> Bool {
  slice.seen is some(seen) and usage.looks_like_flush(seen.usage, slice.end - slice.start)
}

// A flush follows a heavy write, and goes on until a gap or a sample that doesn't look like one.
pub spec fn is_in_flush(slices: [Slice], at: Int) -> Bool {
  0 < at < slices.size
    and can_be_in_flush(slices[at])
    and (can_lead_to_flush(slices[at - 1]) or is_in_flush(slices, at - 1))
}

// A transfer only carries on from the slice just before, so never across a gap.
spec fn has_activity_due(slices: [Slice], at: Int) -> Bool {
  slice = slices.get(at) else return false
  seen = slice.seen else return true
  if is_in_flush(slices, at) { return seen.activity == :writing }
  seen.activity
    == activity_due(seen.usage, slice.end - slice.start, slices.get(at - 1)?.seen?.activity)
}

pub type Run { pub readonly slices: List<Slice>, can_flush_follow: Bool }
  claim are_adjacent(@slices)
  claim every at in 0..@slices.size { has_activity_due(@slices, at) }
  claim if @slices.size > 0 { @slices[0].start == 0 }
  claim @can_flush_follow
    == (@slices.last() is some(last)
      and (can_lead_to_flush(last) or is_in_flush(@slices, @slices.size - 1)))

pub fn Run.new() -> Run { Run { slices: [], can_flush_follow: false } }

pub fn Run.length(self) -> Millis {
  claim result == if @slices.size == 0 { 0 } else { @slices[@slices.size - 1].end }

  @slices.last()?.end else 0
}

// Adds the time up to `end`. `used` is none if that time wasn't sampled.
pub fn Run.extend_to(edit self, end: Millis, used: Usage?) {
  require end > @length()
  claim @length() == end
  claim @slices[..@slices.size - 1] == old @slices
  claim @slices[@slices.size - 1].seen?.usage == used

  start = @length()
  length = end - start
  previous = @slices.last()?.seen?.activity
  is_flush = @can_flush_follow and used?.continues_flush(length) == true
  seen = used.map(each => Observation {
    usage: each,
    activity: if is_flush { :writing } else { each.activity(length, previous) },
  })

  @slices.push(Slice { start, end, seen })
  @can_flush_follow = is_flush or used?.is_heavy_write(length) == true
}

// A flush never hides work. Nor does it reach across a gap: each of its samples leads back to a
// heavy write through sampled time alone.
pub proof fn flush_stays_in_bounds(whole: Run, at: Size) {
  spec slices = whole.slices

  require at < slices.size and is_in_flush(slices, at)

  claim slices[at].seen is some(seen) and every previous: Activity? {
    otherwise = activity_due(seen.usage, slices[at].end - slices[at].start, previous)
    otherwise is not :single_threaded | :parallel
  }

  claim any from in 0..at {
    can_lead_to_flush(slices[from]) and every slice in slices[from..at] { slice.seen is not none }
  }

  if not can_lead_to_flush(slices[at - 1]) { flush_stays_in_bounds(whole, at - 1) }
}
