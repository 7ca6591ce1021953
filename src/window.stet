// Chooses the part of a run that lies between two times.
import cli
import ./run { Run, Slice }

// A time that's left out sets no limit on that side.
pub data Window {
  from: Limit? = none,  // leave out what begins before this time since the run's start
  to: Limit? = none,    // leave out what ends after this time since the run's start
} where are_in_order(from, to), "--to has to be later than --from"

pub Window is cli.Cli { from as "--from TIME", to as "--to TIME" }

pub type Limit = Duration where 0s <= it <= 8760h, "has to be from 0s to a year"

fn are_in_order(from: Limit?, to: Limit?) -> Bool {
  earlier = from else return true
  later = to else return true
  earlier < later
}

pub fn Window.has_limit(self) -> Bool { @from is not none or @to is not none }

// The slices that lie wholly inside. Each keeps its times, and the activity that it has in the
// whole run, so that a flush is still writing when the write that began it is left out.
pub fn Window.part_of(self, whole: Run) -> [Slice] {
  first = whole.slices.partition_point(slice => @opens_after(slice.start))
  rest = whole.slices[first..]
  rest[..rest.partition_point(slice => not @closes_before(slice.end))]
}

fn Window.opens_after(self, ms: Int) -> Bool { @from is some(from) and from > Duration.from_ms(ms) }

fn Window.closes_before(self, ms: Int) -> Bool { @to is some(to) and to < Duration.from_ms(ms) }
