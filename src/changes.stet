// Finds where a sampled stretch changes from one activity to another.
//
// Of all the ways to divide it into parts that each have the minimum phase length of their own
// activity, this picks the one with the best score. A slice scores its length if it's in a part of
// its own activity, and each part has a cost.
import ./run { Slice }
import ./usage { Activity, Millis }

pub type MinPhase = Millis where it > 0

// The slices `from..to`.
pub data Part { from: Size, to: Size, activity: Activity }

// An activity that goes on unbroken for the minimum length scores this many times over. That's
// enough to always win a part, even if that has to take in a brief change on each side.
const steady_weight = 3

// A change in the middle of a part adds two parts, so it has to gain the minimum length. Flicker
// doesn't, and a lasting change with a few interruptions does.
fn part_cost(min_phase: MinPhase) -> Int { min_phase.ceil_div(2) }

// The best division that ends with `part`.
data Division { score: Int, part: Part }

// The search for the best last part of one activity, as the end of that part moves forward.
type Search {
  activity: Activity,
  time_before: List<Int>,   // by slice: the time spent on the activity before it
  score_before: List<Int>,  // the same, weighted
  next_from: Size = 0,      // the first start that doesn't yet give the part enough time
  best_from: Start? = none,
}

// `lead` is the best score up to `from`, less `score_before[from]`.
data Start { from: Size, lead: Int }

fn Search.new(slices: [Slice], activity: Activity, min_phase: MinPhase) -> Search {
  var time_before: List<Int> = [0], score_before: List<Int> = [0]
  var time = 0, score = 0
  for unbroken in slices.chunks_by(slice => slice.shows(activity)) {
    weight = if run.time_on(unbroken, activity) >= min_phase { steady_weight } else { 1 }
    for slice in unbroken {
      if slice.shows(activity) {
        time += slice.length()
        score += slice.length() * weight
      }

      time_before.push(time)
      score_before.push(score)
    }
  }

  Search { activity, time_before, score_before }
}

// `best[n]` is the best division of the first n slices, if there's one, for each n below `to`.
fn Search.end_at(edit self, to: Size, best: [Division?], min_phase: MinPhase) -> Division? {
  while @time_before[to] - @time_before[@next_from] >= min_phase {
    from = @next_from
    @next_from += 1
    score = if from == 0 { 0 } else { best[from]?.score else continue }
    lead = score - @score_before[from]

    // The later start wins a tie, so a brief change between two parts joins the earlier one.
    if @best_from is some(start) and start.lead > lead { continue }
    @best_from = Start { from, lead }
  }

  start = try @best_from
  Division {
    score: start.lead + @score_before[to] - part_cost(min_phase),
    part: Part { from: start.from, to, activity: @activity },
  }
}

// Returns parts that cover the slices in order, or no parts if no activity adds up to the minimum.
// It takes linear time.
pub fn by_activity(slices: [Slice], min_phase: MinPhase) -> List<Part> {
  var searches = Activity.all.map(activity => Search(slices, activity, min_phase))
  var best: List<Division?> = [none]
  for to in 1..=slices.size {
    var candidates = List<Division>()
    for edit search in searches {
      if search.end_at(to, best, min_phase) is some(division) { candidates.push(division) }
    }

    best.push(candidates.max_by(division => division.score))
  }

  var parts = List<Part>(), end = slices.size
  while best[end] is some(division) {
    parts.push(division.part)
    end = division.part.from
  }

  parts.reversed()
}
