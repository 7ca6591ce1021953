import ./generated { Streak, run_of_streaks }
import ./sketches { PlainSample, run_from, run_of }

// The sketch, with each second given the letter of its segment.
fn divided(sketch: Str, min_seconds: Int) -> Text {
  by_activity(run_of(sketch).slices, min_seconds * 1000)
    .map(segment => segment.activity.letter.repeat(segment.to - segment.from))
    .join("|")
}

test "clear changes are found where they happen" {
  expect divided("RRRSSSSPPPPPWWW...", 3) == "RRR|SSSS|PPPPP|WWW|..."
}

test "a change is a segment from exactly the minimum length" {
  expect divided("PPPPPWWWPPPPP", 4) == "PPPPPPPPPPPPP"
  expect divided("PPPPPWWWWPPPPP", 4) == "PPPPP|WWWW|PPPPP"
}

test "brief changes don't add up to a segment, wherever they are" {
  expect divided("PPPPWWWRRR...PPPP", 4) == "PPPPPPPPPPPPPPPPP"
  expect divided("RRRPPPPWWW", 4) == "PPPPPPPPPP"
  expect divided("SSSSWWPPPP", 4) == "SSSSSS|PPPP"
  expect divided("SSSPPPPSSS", 4) == "PPPPPPPPPP"
}

test "a lasting change is a segment even if it's interrupted" {
  expect divided("SSSSSSPPPWPPPSSSSSS", 4) == "SSSSSS|PPPPPPP|SSSSSS"
}

test "quick alternation goes to the activity that takes most of its time" {
  expect divided("RRRR" + "PPPSS".repeat(6), 4) == "RRRR|" + "P".repeat(30)
}

test "there are no segments if no activity adds up to the minimum" {
  expect divided("", 4) == ""
  expect divided("SSSPPP", 4) == ""
}

// Tries every start and activity for the last segment of every prefix.
fn slow_best_score(slices: [Slice], min_phase: Int) -> Int? {
  var best: List<Int?> = [0]
  for to in 1..=slices.size {
    var scores = List<Int>()
    for from in 0..to {
      for activity in Activity.all {
        score = slow_score(slices, Segment { from, to, activity }, min_phase) else continue
        scores.push((best[from] else continue) + score)
      }
    }

    best.push(scores.max())
  }

  best[slices.size]
}

fn slow_score(slices: [Slice], segment: Segment, min_phase: Int) -> Int? {
  var time = 0, score = -((min_phase + 1) / 2)
  for at in segment.from..segment.to {
    if not slices[at].shows(segment.activity) { continue }
    time += slices[at].length()
    score += slices[at].length() * if is_steady(slices, at, min_phase) { 3 } else { 1 }
  }

  if time >= min_phase { score } else { none }
}

fn is_steady(slices: [Slice], at: Int, min_phase: Int) -> Bool {
  activity = slices[at].seen?.activity else return false
  var first = at, last = at
  while first > 0 and slices[first - 1].shows(activity) { first -= 1 }
  while last + 1 < slices.size and slices[last + 1].shows(activity) { last += 1 }
  slices[last].end - slices[first].start >= min_phase
}

type Streaks = List<Streak> where 1 <= it.size <= 10
type SomeMinimum = Int where 1 <= it <= 8

test "the division has the best score, and keeps every steady activity" (
  streaks: Streaks,
  min_seconds: SomeMinimum,
) {
  slices = run_of_streaks(streaks).slices
  min_phase = min_seconds * 1000
  segments = by_activity(slices, min_phase)
  best = slow_best_score(slices, min_phase)
  expect segments.is_empty() == (best is none)

  var score = 0
  for segment in segments {
    score += slow_score(slices, segment, min_phase) else panic("the segment is too short")
    for at in segment.from..segment.to {
      if is_steady(slices, at, min_phase) { expect slices[at].shows(segment.activity) }
    }
  }

  expect score == (best else 0)
}

type Scale = Int where 2 <= it <= 3600

test "a longer interval, with a minimum to match, gives the same segments" (
  streaks: Streaks,
  min_seconds: SomeMinimum,
  scale: Scale,
) {
  whole = run_of_streaks(streaks)
  stretched = run_from(whole.slices.map(slice => PlainSample {
    ms: slice.length() * scale,
    used: (slice.seen?.usage).map(used => usage.Usage {
      ..used,
      cpu_ms: used.cpu_ms * scale,
      read_bytes: used.read_bytes * scale,
      written_bytes: used.written_bytes * scale,
    }),
  }))

  expect by_activity(stretched.slices, min_seconds * 1000 * scale)
    == by_activity(whole.slices, min_seconds * 1000)
}
