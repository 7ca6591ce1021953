// The remarks that follow a verdict, on what the bounds count and what they leave out.
import ./advice { matters, share }
import ./run { Slice }
import ./savings
import ./timeline { Chapter, time_in_gaps, time_in_phases, time_in_phases_where }

// It's printed as its time and its share of the run, and then its words.
data Remark { time: Int, words: Text }

// A line for each remark that matters.
pub fn lines(slices: [Slice], chapters: [Chapter], cores: Int) -> List<Text> {
  length = run.length_of(slices)
  (on_parallel_work(chapters, cores) + on_what_is_left_out(slices, chapters))
    .filter(remark => matters(remark.time, length))
    .map(remark => "{share(remark.time, length)} {remark.words}")
}

fn on_parallel_work(chapters: [Chapter], cores: Int) -> List<Remark> {
  // Each is on time that more cores are credited with, so never a gap or a sample of another
  // activity. None gives more time than the bound for more cores with no limit.
  claim every remark in result { 0 <= remark.time <= savings.full_credit(chapters, :cores) }

  // It holds chapter by chapter.
  prove every chapter in chapters {
    0
      <= chapter.slices.sum(slice => if may_be_taking_turns(slice) { slice.length() } else { 0 })
      <= chapter.slices.sum(slice => if slice.shows(:parallel) { slice.length() } else { 0 })
      <= savings.helped_time(chapter.slices, :cores)
  }

  unfilled = time_in_phases_where(
    chapters,
    phase => leaves_cores_unfilled(phase, cores),
    slice => slice.shows(:parallel),
  )
  bursts = time_in_phases_where(
    chapters,
    phase => phase.kind != :phase(:parallel),
    slice => slice.shows(:parallel),
  )
  taking_turns = time_in_phases(chapters, slice => may_be_taking_turns(slice))
  [
    Remark {
      time: unfilled,
      words: "of parallel work didn't fill {cores} cores. Try more threads first.",
    },
    Remark {
      time: bursts,
      words: "of parallel work came in bursts inside other phases, and is credited.",
    },
    Remark {
      time: taking_turns,
      words: "of parallel work ran on fewer than 1.5 cores, and may only be threads that take turns.",
    },
  ]
}

// A phase of parallel work, whose parallel samples average under 3/4 of the cores.
fn leaves_cores_unfilled(phase: Chapter, cores: Int) -> Bool {
  if phase.kind != :phase(:parallel) { return false }
  active_ms = phase.slices.sum(slice => i128(parallel_active_ms(slice)))
  4 * active_ms < 3 * i128(cores) * run.time_on(phase.slices, :parallel)
}

fn parallel_active_ms(slice: Slice) -> Int {
  if slice.seen is some(seen) and seen.activity == :parallel { seen.usage.active_ms() } else { 0 }
}

// Parallel work that only counts as such by its threads' wait for a core.
fn may_be_taking_turns(slice: Slice) -> Bool {
  seen = slice.seen else return false
  seen.activity == :parallel and 2 * seen.usage.cpu_ms < 3 * slice.length()
}

fn on_what_is_left_out(slices: [Slice], chapters: [Chapter]) -> List<Remark> {
  [
    Remark {
      time: time_in_gaps(chapters, [:unsampled]),
      words: "wasn't sampled, and the bounds leave it out.",
    },
    Remark {
      time: time_in_gaps(chapters, [:too_brief]),
      words: "was too brief to label. Try a shorter --min-phase.",
    },
    Remark {
      time: run.time_where(slices, slice => slice.seen?.usage.has_hidden_traffic == true),
      words: "had storage traffic that Linux wouldn't show, so the disk may matter more.",
    },
  ]
}
