// Finds where a sampled stretch changes from one activity to another.
//
// Of all the ways to divide it into segments that each have the minimum phase length of their own
// activity, this picks the one with the best score. A slice scores its length if it's in a segment
// of its own activity, and each segment has a cost.
import ./run { Slice, are_running_totals, exact_time_on }
import ./usage { Activity, Millis }

pub type MinPhase = Millis where it > 0

// A candidate for a phase: the slices `from..to`.
pub data Segment { from: Size, to: Size, activity: Activity }

// The segment has the minimum phase length of its own activity.
pub spec fn is_long_enough(segment: Segment, slices: [Slice], min_phase: Int) -> Bool {
  segment.from < segment.to <= slices.size
    and exact_time_on(slices[segment.from..segment.to], segment.activity) >= min_phase
}

// No activity adds up to the minimum phase length.
pub spec fn is_too_brief(slices: [Slice], min_phase: Int) -> Bool {
  every activity: Activity { exact_time_on(slices, activity) < min_phase }
}

// The segments lead from slice `from` to slice `to`, and each is long enough to be a phase.
pub spec fn are_phases(
  segments: [Segment],
  from: Int,
  to: Int,
  slices: [Slice],
  min_phase: Int,
) -> Bool {
  if segments.size == 0 { return from == to }
  segments[0].from == from
    and segments[segments.size - 1].to == to
    and (every i in 1..segments.size { segments[i - 1].to == segments[i].from })
    and every segment in segments { is_long_enough(segment, slices, min_phase) }
}

// An activity that goes on unbroken for the minimum length scores this many times over. That's
// enough to always win a segment, even if that has to take in a brief change on each side.
const steady_weight = 3

// A change in the middle of a segment adds two segments, so it has to gain the minimum length.
// Flicker doesn't, and a lasting change with a few interruptions does.
fn segment_cost(min_phase: MinPhase) -> Int { min_phase.ceil_div(2) }

// The best division that ends with `segment`.
data Division { score: Int, segment: Segment }

// The search for the best last segment of one activity, as the end of that segment moves forward.
type Search {
  activity: Activity,
  time_before: List<Int>,   // by slice: the time spent on the activity before it
  score_before: List<Int>,  // the same, weighted
  next_from: Size = 0,      // the first start that doesn't yet give the segment enough time
  best_from: Start? = none,
}

// `lead` is the best score up to `from`, less `score_before[from]`.
data Start { from: Size, lead: Int }

// The best start so far follows a division, and gives a segment that ends at `to` enough time.
spec fn is_sound(search: Search, to: Int, best: [Division?], min_phase: Int) -> Bool {
  if not (search.next_from <= to < search.time_before.size and to <= best.size) { return false }
  start = search.best_from else return search.next_from == 0
  start.from < to
    and search.time_before[to] - search.time_before[start.from] >= min_phase
    and (start.from == 0 or best[start.from] is not none)
}

fn Search.new(slices: [Slice], activity: Activity, min_phase: MinPhase) -> Search {
  claim result.activity == activity and result.next_from == 0 and result.best_from is none
  claim are_running_totals(result.time_before, slices, activity)

  var score_before: List<Int> = [0], score = 0
  for unbroken in slices.chunks_by(slice => slice.shows(activity)) {
    weight = if run.time_on(unbroken, activity) >= min_phase { steady_weight } else { 1 }
    for slice in unbroken {
      if slice.shows(activity) { score += slice.length() * weight }
      score_before.push(score)
    }
  }

  Search { activity, time_before: run.running_totals(slices, activity), score_before }
}

// `best[n]` is the best division of the first n slices, if there's one, for each n below `to`.
fn Search.end_at(edit self, to: Size, best: [Division?], min_phase: MinPhase) -> Division? {
  proved require 0 < to < @time_before.size and best.size == to
  proved require @time_before[to - 1] <= @time_before[to]
  proved require is_sound(self, to - 1, best, min_phase)
  claim is_sound(self, to, best, min_phase)
  claim @activity == old @activity and @time_before == old @time_before
  claim if result is some(division) {
    @best_from is some(start)
      and division.segment == Segment { from: start.from, to, activity: @activity }
  } else {
    @time_before[to] - @time_before[0] < min_phase
  }

  while @time_before[to] - @time_before[@next_from] >= min_phase {
    from = @next_from
    @next_from += 1
    score = if from == 0 { 0 } else { best[from]?.score else continue }
    lead = score - @score_before[from]

    // The later start wins a tie, so a brief change between two segments joins the earlier one.
    if @best_from is some(start) and start.lead > lead { continue }
    @best_from = Start { from, lead }
  }

  start = try @best_from
  Division {
    score: start.lead + @score_before[to] - segment_cost(min_phase),
    segment: Segment { from: start.from, to, activity: @activity },
  }
}

// Returns segments that cover the slices in order, or no segments if no activity adds up to the
// minimum. It takes linear time.
pub fn by_activity(slices: [Slice], min_phase: MinPhase) -> List<Segment> {
  claim if result.size == 0 {
    is_too_brief(slices, min_phase)
  } else {
    are_phases(result, 0, slices.size, slices, min_phase)
  }

  best = best_divisions(slices, min_phase)
  var segments = List<Segment>(), end = slices.size
  while best[end] is some(division) {
    invariant segments.size == 0 or end == 0 or best[end] is not none
    invariant are_phases(segments.reversed(), end, slices.size, slices, min_phase)

    segments.push(division.segment)
    end = division.segment.from
  }

  segments.reversed()
}

// For each n, the best division of the first n slices, if there's one.
fn best_divisions(slices: [Slice], min_phase: MinPhase) -> List<Division?> {
  claim result.size == slices.size + 1
  claim every to, division in result { is_settled(division, to, result, slices, min_phase) }

  var searches = Activity.all.map(activity => Search(slices, activity, min_phase))
  var best: List<Division?> = [none]
  for to in 1..slices.size + 1 {
    // Each shorter prefix has its entry.
    invariant best.size == to

    // Those entries are final, so the searches can build on them.
    invariant every n, division in best { is_settled(division, n, best, slices, min_phase) }

    // There's one search for each activity.
    invariant searches.size == Activity.all.size

    // Each has reached the slice before.
    invariant every i, search in searches {
      search.activity == Activity.all[i]
        and are_running_totals(search.time_before, slices, search.activity)
        and is_sound(search, to - 1, best, min_phase)
    }

    var candidates = List<Division>()
    for at, edit search in searches {
      // There's one search for each activity.
      invariant searches.size == Activity.all.size

      // Those before this one have reached `to`, and the rest are a slice behind.
      invariant every i, each in searches {
        each.activity == Activity.all[i]
          and are_running_totals(each.time_before, slices, each.activity)
          and is_sound(each, if i < at { to } else { to - 1 }, best, min_phase)
      }

      invariant every division in candidates { is_settled(division, to, best, slices, min_phase) }
      invariant if candidates.size == 0 {
        every i in 0..at { exact_time_on(slices[..to], Activity.all[i]) < min_phase }
      }

      if search.end_at(to, best, min_phase) is some(division) { candidates.push(division) }
    }

    best.push(candidates.max_by(division => division.score))
  }

  best
}

// The first `to` slices have a division unless they're too brief, and its last segment follows
// another.
spec fn is_settled(
  division: Division?,
  to: Int,
  best: [Division?],
  slices: [Slice],
  min_phase: Int,
) -> Bool {
  segment =
    division?.segment else return 0 <= to <= slices.size and is_too_brief(slices[..to], min_phase)
  segment.to == to
    and is_long_enough(segment, slices, min_phase)
    and (segment.from == 0 or (segment.from < best.size and best[segment.from] is not none))
}
