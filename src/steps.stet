// Finds where one activity steps to a new level, as when a solver goes from 4 threads to 16.
//
// It's a step only if every sample for the minimum phase length on one side is well above every
// sample for that long on the other. Averages would let one tall spike pass for a lasting change.
import ./changes { MinPhase, Segment, are_phases, is_long_enough }
import ./run { Slice, exact_time_on }
import ./usage { Activity, Measure }

const step_ratio = 1.5

// A smaller difference is never a step, whatever its ratio.
table smallest_step(measure: Measure) -> F64 {
  :busy_cores or :active_threads => 0.75
  :memory                        => 100e6
  :read_rate or :write_rate      => 10e6
}

// A slice of the activity, and its position among all of the slices.
data Point { at: Size, levels: List<F64> }

fn Point.level(self, measure: Measure) -> F64 { @levels[Int(measure)] }

// Splits a segment at its steps. No piece is left too short to be a phase.
pub fn split(segment: Segment, slices: [Slice], min_phase: MinPhase) -> List<Segment> {
  proved require is_long_enough(segment, slices, min_phase)
  claim are_phases(result, segment.from, segment.to, slices, min_phase)

  var pieces = List<Segment>(), from = segment.from
  found = find(slices[segment.from..segment.to], segment.activity, min_phase)
  for i, step in found {
    invariant from == segment.from + if i == 0 { 0 } else { found[i - 1] }

    pieces.push(Segment { ..segment, from, to: segment.from + step })
    from = segment.from + step
  }

  pieces.push(Segment { ..segment, from })
  pieces
}

// Each step has the minimum length of the activity since the step before, and again after it.
spec fn are_far_apart(found: [Size], slices: [Slice], activity: Activity, min_phase: Int) -> Bool {
  every i, step in found {
    step < slices.size
      and (i == 0 or found[i - 1] < step)
      and exact_time_on(slices[if i == 0 { 0 } else { found[i - 1] }..step], activity) >= min_phase
      and exact_time_on(slices[step..], activity) >= min_phase
  }
}

// Returns the position of each slice that begins a new level. Slices of other activities are
// passed over, so that a brief interruption doesn't hide a step.
fn find(slices: [Slice], activity: Activity, min_phase: MinPhase) -> List<Size> {
  claim are_far_apart(result, slices, activity, min_phase)

  var points = List<Point>(), time_before: List<Int> = [0]
  for at, slice in slices {
    invariant time_before.size == points.size + 1 and time_before[0] == 0
    invariant time_before[points.size] == exact_time_on(slices[..at], activity)
    invariant every i, point in points {
      point.at < at and time_before[i] == exact_time_on(slices[..point.at], activity)
    }

    invariant every j in 0..time_before.size {
      every i in 0..j { time_before[i] < time_before[j] }
    }

    seen = slice.seen else continue
    if seen.activity != activity { continue }
    levels = Measure.all.map(measure => seen.usage.level(measure, slice.length()))
    time_before.push(time_before[points.size] + slice.length())
    points.push(Point { at, levels })
  }

  var found = List<Size>(), level_began = 0
  for middle, point in points {
    invariant 0 <= level_began <= middle
    invariant if found.last() is some(step) {
      level_began < points.size and step == points[level_began].at
    } else {
      level_began == 0
    }

    invariant are_far_apart(found, slices, activity, min_phase)

    // The point in the middle is on neither side, since the step may have come partway through it.
    from = time_before.partition_point(time => time <= time_before[middle] - min_phase) - 1
    to = time_before.partition_point(time => time < time_before[middle + 1] + min_phase)
    if from < level_began or to > points.size { continue }

    before = points[from..middle]
    after = points[middle + 1..to]
    measure = Measure.all.first_where(each => is_step(before, after, each)) else continue
    rise_to_middle = (point.level(measure) - points[middle - 1].level(measure)).abs()
    rise_from_middle = (points[middle + 1].level(measure) - point.level(measure)).abs()
    level_began = if rise_to_middle > rise_from_middle { middle } else { middle + 1 }
    found.push(points[level_began].at)
  }

  found
}

// This works outward from the middle, so that it stops at the first pair unless the level jumps.
fn is_step(before: [Point], after: [Point], measure: Measure) -> Bool {
  var earlier = Band {}, later = Band {}
  for i in 0..max(before.size, after.size) {
    if before.get(before.size - 1 - i) is some(point) { earlier.widen_to(point.level(measure)) }
    if after.get(i) is some(point) { later.widen_to(point.level(measure)) }
    if not (earlier.is_well_below(later, measure) or later.is_well_below(earlier, measure)) {
      return false
    }
  }

  true
}

// The range of some points' levels.
data Band { low: F64 = F64.infinity(), high: F64 = 0.0 }

fn Band.widen_to(edit self, level: F64) {
  @low = min(@low, level)
  @high = max(@high, level)
}

fn Band.is_well_below(self, other: Band, measure: Measure) -> Bool {
  other.low >= @high * step_ratio and other.low - @high >= smallest_step(measure)
}
