// Divides a run into chapters, each of which is a phase or a gap.
import ./changes { MinPhase }
import ./run { Run, Slice, are_adjacent, exact_time_on }
import ./steps
import ./usage { Activity, Millis }

pub type Kind =
  | phase(Activity)
  | unsampled  // a gap with no samples
  | too_brief  // a gap with samples, in which no activity adds up to the minimum phase length

pub type Chapter { pub readonly kind: Kind, pub readonly slices: List<Slice> }
  claim @slices.size > 0 and are_adjacent(@slices)

pub fn Chapter.start(self) -> Millis { @slices[0].start }

pub fn Chapter.end(self) -> Millis { @slices[@slices.size - 1].end }

pub fn Chapter.length(self) -> Millis { @end() - @start() }

// The chapters lead from 0 to `end`, and each begins where the one before it ends.
spec fn covers(chapters: [Chapter], end: Int) -> Bool {
  if chapters.size == 0 { return end == 0 }
  chapters[0].start() == 0
    and chapters[chapters.size - 1].end() == end
    and (every chapter in chapters { chapter.start() < chapter.end() })
    and (every i in 1..chapters.size { chapters[i - 1].end() == chapters[i].start() })
}

// A phase has the minimum length of its own activity, so a brief change can't be padded into one.
spec fn is_fairly_labeled(chapter: Chapter, min_phase: Int) -> Bool {
  match chapter.kind {
    :phase(activity) => exact_time_on(chapter.slices, activity) >= min_phase
      and chapter.end() - chapter.start() >= min_phase
      and every slice in chapter.slices { slice.seen is not none }
    :unsampled => every slice in chapter.slices { slice.seen is none }
    :too_brief => every slice in chapter.slices { slice.seen is not none }
  }
}

// The chapters hold exactly these slices, so that no sample is lost, counted twice or moved.
spec fn is_division_of(chapters: [Chapter], slices: [Slice], min_phase: Int) -> Bool {
  chapters.flat_map(chapter => chapter.slices) == slices
    and covers(chapters, if slices.size == 0 { 0 } else { slices[slices.size - 1].end })
    and every chapter in chapters { is_fairly_labeled(chapter, min_phase) }
}

pub fn divide(whole: Run, min_phase: MinPhase) -> List<Chapter> {
  claim is_division_of(result, whole.slices, min_phase)

  slices = whole.slices
  openings = propose_phases(slices, min_phase)
  var chapters = List<Chapter>(), from = 0
  while from < slices.size {
    invariant 0 <= from <= slices.size

    // The chapters so far are a division of the slices so far.
    invariant is_division_of(chapters, slices[..from], min_phase)

    to = end_of_chapter(slices, openings, from)
    chapters.push(Chapter(slices[from..to], openings[from], min_phase))
    from = to
  }

  chapters
}

// For each slice, the activity of the phase that should begin there, if one should. The claims on
// `divide` hold whatever this proposes.
fn propose_phases(slices: [Slice], min_phase: MinPhase) -> List<Activity?> {
  var openings = List<Activity?>()
  for stretch in slices.chunks_by(slice => slice.is_sampled()) {
    offset = openings.size
    openings.grow_by(stretch.size, none)
    for part in changes.by_activity(stretch, min_phase) {
      openings[offset + part.from] = part.activity
      for step in steps.find(stretch[part.from..part.to], part.activity, min_phase) {
        openings[offset + part.from + step] = part.activity
      }
    }
  }

  openings
}

// A chapter goes on until a phase begins, or sampling stops or resumes.
fn end_of_chapter(slices: [Slice], openings: [Activity?], from: Size) -> Size {
  require from < slices.size
  claim from < result <= slices.size
  claim every at in from..result { slices[at].is_sampled() == slices[from].is_sampled() }

  var to = from + 1
  while to < slices.size and openings[to] is none {
    if slices[to].is_sampled() != slices[from].is_sampled() { break }
    to += 1
  }

  to
}

fn Chapter.new(slices: [Slice], proposed: Activity?, min_phase: MinPhase) -> Chapter {
  proved require slices.size > 0 and are_adjacent(slices)
  proved require every slice in slices { slice.is_sampled() == slices[0].is_sampled() }
  claim result.slices == slices and result.start() < result.end()
  claim is_fairly_labeled(result, min_phase)

  proof run.time_fits_in_span(slices, proposed else :waiting)
  kind: Kind = if not slices[0].is_sampled() {
    :unsampled
  } else if proposed is some(activity) and run.time_on(slices, activity) >= min_phase {
    :phase(activity)
  } else {
    :too_brief
  }

  Chapter { kind, slices }
}
