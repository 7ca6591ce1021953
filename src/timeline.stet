// Divides a run, or a part of one, into chapters, each of which is a phase or a gap.
import ./changes { MinPhase, Segment, are_phases, is_too_brief }
import ./run { Slice, are_adjacent, exact_time_on }
import ./steps
import ./usage { Activity, Millis }
import ./window { Window, is_inside }

pub type Kind =
  | phase(Activity)
  | unsampled  // a gap with no samples
  | too_brief  // a gap with samples, in which no activity adds up to the minimum phase length

pub type Chapter { pub readonly kind: Kind, pub readonly slices: List<Slice> }
  claim @slices.size > 0 and are_adjacent(@slices)
  claim every slice in @slices { (slice.seen is none) == (@kind is :unsampled) }

pub fn Chapter.start(self) -> Millis { @slices[0].start }

pub fn Chapter.end(self) -> Millis { @slices[@slices.size - 1].end }

pub fn Chapter.length(self) -> Millis { @end() - @start() }

// The time of the samples that `is_counted` picks, in phases of any label. Time that's too brief to
// label has samples too, but it's a gap, and never counts.
pub inline fn time_in_phases(chapters: [Chapter], is_counted: fn(Slice) -> Bool) -> Int {
  time_in_phases_where(chapters, _ => true, is_counted)
}

// The same, in only the phases that `is_chosen` picks.
pub inline fn time_in_phases_where(
  chapters: [Chapter],
  is_chosen: fn(Chapter) -> Bool,
  is_counted: fn(Slice) -> Bool,
) -> Int {
  chapters.sum(chapter => {
    is_searched = chapter.kind is :phase(_) and is_chosen(chapter)
    if is_searched { run.time_where(chapter.slices, is_counted) } else { 0 }
  })
}

// The whole length of the gaps of these kinds.
pub fn time_in_gaps(chapters: [Chapter], kinds: [Kind]) -> Int {
  chapters.sum(chapter => if kinds.has(chapter.kind) { chapter.length() } else { 0 })
}

// The chapters lead from `start` to `end`, and each begins where the one before it ends.
spec fn covers(chapters: [Chapter], start: Int, end: Int) -> Bool {
  chapters.size > 0
    and chapters[0].start() == start
    and chapters[chapters.size - 1].end() == end
    and (every chapter in chapters { chapter.start() < chapter.end() })
    and (every i in 1..chapters.size { chapters[i - 1].end() == chapters[i].start() })
}

// A phase has the minimum length of its own activity, so a brief change can't be padded into one.
// Time is only too brief if no activity in it has, since neither bound counts it.
spec fn is_fairly_labeled(chapter: Chapter, min_phase: Int) -> Bool {
  match chapter.kind {
    :phase(activity) => exact_time_on(chapter.slices, activity) >= min_phase
      and chapter.end() - chapter.start() >= min_phase
      and every slice in chapter.slices { slice.seen is not none }
    :unsampled => every slice in chapter.slices { slice.seen is none }
    :too_brief => is_too_brief(chapter.slices, min_phase)
      and every slice in chapter.slices { slice.seen is not none }
  }
}

// The chapters hold exactly these slices, so that no sample is lost, counted twice or moved.
spec fn is_division_of(chapters: [Chapter], slices: [Slice], min_phase: Int) -> Bool {
  if slices.size == 0 { return chapters.size == 0 }
  chapters.flat_map(chapter => chapter.slices) == slices
    and covers(chapters, slices[0].start, slices[slices.size - 1].end)
    and every chapter in chapters { is_fairly_labeled(chapter, min_phase) }
}

// What's too brief is all that lies between two gaps in sampling, so it had no phase to join.
spec fn keeps_brief_time_whole(chapters: [Chapter]) -> Bool {
  every i in 1..chapters.size {
    (chapters[i - 1].kind is not :too_brief or chapters[i].kind is :unsampled)
      and (chapters[i].kind is not :too_brief or chapters[i - 1].kind is :unsampled)
  }
}

pub fn divide(slices: [Slice], min_phase: MinPhase) -> List<Chapter> {
  proved require are_adjacent(slices)
  claim is_division_of(result, slices, min_phase)
  claim keeps_brief_time_whole(result)

  var chapters = List<Chapter>(), from = 0
  while from < slices.size {
    invariant 0 <= from <= slices.size

    // The chapters so far are a division of the slices so far.
    invariant is_division_of(chapters, slices[..from], min_phase)
    invariant keeps_brief_time_whole(chapters)
    invariant if from < slices.size and chapters.last() is some(last) {
      (last.kind is :unsampled) == (slices[from].seen is not none)
    }

    to = end_of_stretch(slices, from)
    chapters.append(divide_stretch(slices[from..to], min_phase))
    from = to
  }

  chapters
}

// A stretch goes on until sampling stops or resumes.
fn end_of_stretch(slices: [Slice], from: Size) -> Size {
  require from < slices.size
  claim from < result <= slices.size
  claim every at in from..result { slices[at].is_sampled() == slices[from].is_sampled() }
  claim result == slices.size or slices[result].is_sampled() != slices[from].is_sampled()

  var to = from + 1
  while to < slices.size and slices[to].is_sampled() == slices[from].is_sampled() { to += 1 }
  to
}

// A stretch is either one gap, or nothing but phases.
fn divide_stretch(stretch: [Slice], min_phase: MinPhase) -> List<Chapter> {
  proved require stretch.size > 0 and are_adjacent(stretch)
  proved require every slice in stretch { slice.is_sampled() == stretch[0].is_sampled() }
  claim is_division_of(result, stretch, min_phase)
  claim result.size == 1 or every chapter in result { chapter.kind is :phase(_) }

  if not stretch[0].is_sampled() { return [Chapter { kind: :unsampled, slices: stretch }] }
  segments = find_phases(stretch, min_phase)
  if segments.is_empty() { return [Chapter { kind: :too_brief, slices: stretch }] }

  var chapters = List<Chapter>()
  for at, segment in segments {
    invariant chapters.size == at and every chapter in chapters { chapter.kind is :phase(_) }
    invariant is_division_of(
      chapters,
      stretch[..if at == 0 { 0 } else { segments[at - 1].to }],
      min_phase,
    )

    proof run.time_fits_in_span(stretch[segment.from..segment.to], segment.activity)
    chapters.push(Chapter {
      kind: :phase(segment.activity),
      slices: stretch[segment.from..segment.to],
    })
  }

  chapters
}

fn find_phases(stretch: [Slice], min_phase: MinPhase) -> List<Segment> {
  claim if result.size == 0 {
    is_too_brief(stretch, min_phase)
  } else {
    are_phases(result, 0, stretch.size, stretch, min_phase)
  }

  segments = changes.by_activity(stretch, min_phase)
  var phases = List<Segment>()
  for at, segment in segments {
    invariant are_phases(
      phases,
      0,
      if at == 0 { 0 } else { segments[at - 1].to },
      stretch,
      min_phase,
    )

    phases.append(steps.split(segment, stretch, min_phase))
  }

  phases
}

// A whole run's chapters lead from its start to its last sample.
pub proof fn whole_run_is_covered(whole: run.Run, min_phase: MinPhase) {
  claim if whole.length() > 0 and divide(whole.slices, min_phase) returns chapters {
    covers(chapters, 0, whole.length())
  }
}

// A part's chapters hold exactly what lies between the two times, and none reaches outside them.
pub proof fn part_is_covered(whole: run.Run, limits: Window, min_phase: MinPhase) {
  claim if divide(limits.part_of(whole), min_phase) returns chapters {
    is_division_of(chapters, whole.slices.filter(slice => is_inside(slice, limits)), min_phase)
      and every chapter in chapters { window.spans(limits, chapter.start(), chapter.end()) }
  }
}
