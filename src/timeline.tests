import ./generated { Streak, run_of_streaks }
import ./sketches { run_of }

// Each chapter's start and end in seconds, and its kind.
fn outline(sketch: Str, min_seconds: Int) -> List<(Int, Int, Kind)> {
  divide(run_of(sketch).slices, min_seconds * 1000)
    .map(chapter => (chapter.start() / 1000, chapter.end() / 1000, chapter.kind))
}

test "a gap separates two phases, even of the same activity" {
  expect outline("RRRPPP?PPP", 3) == [
    (0, 3, :phase(:reading)),
    (3, 6, :phase(:parallel)),
    (6, 7, :unsampled),
    (7, 10, :phase(:parallel)),
  ]
}

test "a run may begin and end in a gap" {
  expect outline("??SSS??", 3)
    == [(0, 2, :unsampled), (2, 5, :phase(:single_threaded)), (5, 7, :unsampled)]
}

test "what's too brief for a phase is a gap, even if it's the whole run" {
  expect outline("?WW?", 3) == [(0, 1, :unsampled), (1, 3, :too_brief), (3, 4, :unsampled)]
  expect outline("SS", 3) == [(0, 2, :too_brief)]
  expect outline("", 3) == []
}

test "one activity at two levels is two phases" {
  expect outline("?RRRPPPPQQQQ", 3)[2..] == [(4, 8, :phase(:parallel)), (8, 12, :phase(:parallel))]
}

test "every activity is a phase from exactly the minimum length, and too brief below it" {
  activity = each(Activity.all)
  seconds = each(2, 10, 600)
  expect outline(activity.letter.repeat(seconds), seconds) == [(0, seconds, :phase(activity))]
  expect outline(activity.letter.repeat(seconds - 1), seconds) == [(0, seconds - 1, :too_brief)]
}

type SomeMinimum = Int where 1 <= it <= 8

test "sampled time is only left unlabeled if it has no phase to join, and can't make one" (
  streaks: List<Streak>,
  min_seconds: SomeMinimum,
) {
  chapters = divide(run_of_streaks(streaks).slices, min_seconds * 1000)
  for at, chapter in chapters {
    if chapter.kind is not :too_brief { continue }
    expect Activity.all.all(activity => run.time_on(chapter.slices, activity) < min_seconds * 1000)
    for beside in [at - 1, at + 1] {
      if chapters.get(beside) is some(neighbor) { expect neighbor.kind == :unsampled }
    }
  }
}

test "no change that's shorter than the minimum makes a phase" {
  background = each("R", "S", "P", "Q", "W", ".")
  change = each("R", "S", "M", "P", "Q", "W", ".").repeat(each(1..5))
  before = each(0, 1, 6, 12)
  expect outline(background.repeat(before) + change + background.repeat(12 - before), 5).size == 1
}
