// The text that compares machines.
import unicode
import ./advice
import ./changes { MinPhase }
import ./machines { Machine }
import ./recording { Recording }
import ./remarks
import ./report
import ./run
import ./speedup { Speedup, Threads }
import ./timeline { Chapter, time_in_gaps, time_in_phases }
import ./units { clock }
import ./usage { Activity }

// A machine, and how it compares with the one that the run was recorded on.
pub data Candidate { machine: Machine, speedup: Speedup }

pub fn write(saved: Recording, min_phase: MinPhase, candidates: [Candidate]) -> Text {
  // The verdicts choose from exactly those machines that every sample would have fitted in.
  claim before verdict(_, _, given, _) {
    (every each in given { candidates.has(each) and fits(saved.run, each.machine) })
      and (every each in candidates { given.has(each) or not fits(saved.run, each.machine) })
  }

  chapters = timeline.divide(saved.run.slices, min_phase)
  if chapters.is_empty() { return report.without_samples(saved, min_phase) }

  length = saved.run.length()
  peak = run.peak_memory(saved.run.slices)
  eligible = candidates.filter(each => each.machine.has_room_for(peak))
  conclusions = Threads.all.map(threads => verdict(chapters, length, eligible, threads))
    + passed_over(candidates, peak)
    + remarks.lines(saved.run.slices, chapters, saved.cores())

  opening = "{report.heading(saved, min_phase)}\n{time_table(chapters, length, candidates)}\n"
  opening + conclusions.join("\n") + "\n"
}

spec fn fits(whole: run.Run, machine: Machine) -> Bool {
  gigabytes = machine.memory else return true
  every slice in whole.slices {
    if slice.seen is some(seen) { seen.usage.memory_bytes <= gigabytes * 1000 * 1000 * 1000 }
  }
}

fn time_table(chapters: [Chapter], length: Int, candidates: [Candidate]) -> Text {
  titles: List<Text> = ["Time spent", "recorded"]
  var rows: List<List<Text>> = [titles + candidates.map(each => each.machine.name)]
  for activity in Activity.all {
    savings = candidates.map(each => each.speedup.saving_on(chapters, activity))
    recorded = time_in_phases(chapters, slice => slice.shows(activity))
    rows.push(row_of(activity.label, recorded, savings))
  }

  gaps = time_in_gaps(chapters, [:unsampled, :too_brief])
  rows.push(row_of("gaps", gaps, candidates.map(_ => 0)))
  for threads in Threads.all {
    savings = candidates.map(each => each.speedup.saving(chapters, threads))
    rows.push(row_of("run with {threads.label}", length, savings))
  }

  unicode.format_table(rows, [:left] + List.filled(candidates.size + 1, unicode.Align.right))
}

fn row_of(title: Str, recorded: Int, savings: [Int]) -> List<Text> {
  opening: List<Text> = [title, clock(recorded)]
  opening + savings.map(saving => clock(recorded - saving))
}

fn verdict(chapters: [Chapter], length: Int, candidates: [Candidate], threads: Threads) -> Text {
  savings = candidates.map(each => each.speedup.saving(chapters, threads))
  if winner(savings, length) is some(at) and advice.matters(savings[at], length) {
    saving = advice.share(savings[at], length)
    "With {threads.label}, {candidates[at].machine.name} could save the most: {saving}."
  } else {
    "With {threads.label}, none of these could save 1% of the run."
  }
}

// The position of the shortest run, or of the first of those that print alike.
fn winner(savings: [Int], length: Int) -> Size? {
  claim (result is none) == savings.is_empty()
  claim if result is some(best) {
    best < savings.size and every at, saving in savings {
      lead = units.to_tenths(length - saving) - units.to_tenths(length - savings[best])
      lead > 0 or (lead == 0 and best <= at)
    }
  }

  savings.find_min_by(saving => units.to_tenths(length - saving))
}

fn passed_over(candidates: [Candidate], peak: Size) -> List<Text> {
  used = units.bytes(F64(peak))
  candidates
    .filter(each => not each.machine.has_room_for(peak))
    .map(each => "{each.machine.name} is passed over: the run used {used} of memory.")
}
