// Chooses the part of a run that lies between two times.
import cli
import ./run { Run, Slice, are_adjacent }

// A time that's left out sets no limit on that side.
pub data Window {
  from: Limit? = none,  // leave out what begins before this time since the run's start
  to: Limit? = none,    // leave out what ends after this time since the run's start
} where are_in_order(from, to), "--to has to be later than --from"

pub Window is cli.Cli { from as "--from TIME", to as "--to TIME" }

pub type Limit = Duration where 0s <= it <= 8760h, "has to be from 0s to a year"

fn are_in_order(from: Limit?, to: Limit?) -> Bool {
  earlier = from else return true
  later = to else return true
  earlier < later
}

pub fn Window.has_limit(self) -> Bool { @from is not none or @to is not none }

// The slices that lie wholly inside. Each keeps its times, and the activity that it has in the
// whole run, so that a flush is still writing when the write that began it is left out.
pub fn Window.part_of(self, whole: Run) -> [Slice] {
  claim result == whole.slices.filter(slice => is_inside(slice, self))
  claim are_adjacent(result)
  claim if @from is none and @to is none { result == whole.slices }

  proof run.never_overlap(whole.slices)
  first = whole.slices.partition_point(slice => @opens_after(slice.start))
  rest = whole.slices[first..]
  count = rest.partition_point(slice => not @closes_before(slice.end))
  proof only_the_middle_is_kept(self, whole.slices, first, first + count)
  rest[..count]
}

proof fn only_the_middle_is_kept(window: Window, slices: [Slice], from: Int, to: Int) {
  require 0 <= from <= to <= slices.size
  require every at, slice in slices { is_inside(slice, window) == (from <= at < to) }
  claim slices.filter(slice => is_inside(slice, window)) == slices[from..to]

  // What comes before the middle is dropped, and all of the middle is kept.
  filter_none(slices[..from], slice => is_inside(slice, window))
  filter_all(slices[from..to], slice => is_inside(slice, window))

  // What follows the middle is dropped, like what comes before it.
  filter_none(slices[to..], slice => is_inside(slice, window))
}

pub spec fn is_inside(slice: Slice, window: Window) -> Bool {
  spans(window, slice.start, slice.end)
}

// The time from `start` to `end`, in milliseconds, lies wholly between the limits.
pub spec fn spans(window: Window, start: Int, end: Int) -> Bool {
  (if window.from is some(from) { from.micros() <= start * 1000 })
    and (if window.to is some(to) { end * 1000 <= to.micros() })
}

fn Window.opens_after(self, ms: Int) -> Bool { @from is some(from) and from > Duration.from_ms(ms) }

fn Window.closes_before(self, ms: Int) -> Bool { @to is some(to) and to < Duration.from_ms(ms) }
