// The text that an engineer reads.
import printf
import time
import unicode
import ./advice
import ./changes { MinPhase }
import ./chart
import ./recording { Ending, Recording }
import ./remarks
import ./run { Slice, peak_memory }
import ./savings { Factor }
import ./timeline { Chapter, Kind }
import ./units { clock }
import ./window { Window }

const chart_width = 60

pub fn write(saved: Recording, window: Window, min_phase: MinPhase, factors: [Factor]) -> Text {
  spec shown = window.part_of(saved.run)

  // The tables and the verdict are those of this part of the run, divided by this minimum.
  claim if shown.size > 0 and timeline.divide(shown, min_phase) returns divided {
    result.contains(
      [
        chapter_table(divided),
        advice.bounds_table(divided, shown[shown.size - 1].end - shown[0].start, factors),
        advice.verdict(divided, shown[shown.size - 1].end - shown[0].start),
      ].join("\n")
    )
  }

  slices = window.part_of(saved.run)
  if slices.is_empty() {
    if not window.has_limit() { return without_samples(saved, min_phase) }
    return heading(saved, min_phase) + "No samples lie wholly in that part.\n"
  }

  chapters = timeline.divide(slices, min_phase)
  length = run.length_of(slices)
  findings: List<Text> = [
    chapter_table(chapters),
    advice.bounds_table(chapters, length, factors),
    advice.verdict(chapters, length),
  ]

  var opening = heading(saved, min_phase)
  if window.has_limit() { opening += extent(slices) }
  opening += "\n{chart.draw(slices, chapters, chart_width)}\n"
  closing = remarks.lines(slices, chapters, saved.cores()).map(remark => "\n{remark}")
  opening + findings.join("\n") + closing.join("") + "\n"
}

pub fn without_samples(saved: Recording, min_phase: MinPhase) -> Text {
  heading(saved, min_phase) + "No samples were taken.\n"
}

pub fn heading(saved: Recording, min_phase: MinPhase) -> Text {
  header = saved.header
  started = time.Timestamp.of(header.started.round_down(1s))
  """
    {printf.replace_control_chars(header.command)}
    Started {started}, and {outcome(saved.ending)} after {clock(saved.run.length())}.
    Sampled every {Duration.from_ms(header.interval_ms)}. The minimum phase length is {Duration.from_ms(min_phase)}.

    """
}

// Where the part really begins and ends, which may be well inside the times that were asked for.
fn extent(slices: [Slice]) -> Text {
  (start, end) = (slices[0].start, slices[slices.size - 1].end)
  "Below, the run is only the part from {clock(start)} to {clock(end)}.\n"
}

fn outcome(ending: Ending?) -> Text {
  match ending {
    some(:exited(code)) => "exited with code {code}"
    some(:killed(signal)) => "was killed by signal {signal}"
    some(:ended) => "ended"
    some(:left_running) => "was left running"
    none => "the recording breaks off"
  }
}

fn chapter_table(chapters: [Chapter]) -> Text {
  claim last unicode.format_table(_, _) returned text and text == result
  claim before unicode.format_table(rows, _) {
    rows.size == chapters.size + 1
      and every at, chapter in chapters { rows[at + 1] == row_of(chapter) }
  }

  var rows: List<List<Text>> = [
    ["from", "length", "phase", "cores", "threads", "memory", "read", "written"],
  ]
  rows.append(chapters.map(chapter => row_of(chapter)))
  unicode.format_table(rows, [:right, :right, :left, :right, :right, :right, :right, :right])
}

fn row_of(chapter: Chapter) -> List<Text> {
  claim result.size == if chapter.kind is :unsampled { 3 } else { 8 }
  claim result[0] == clock(chapter.start()) and result[1] == clock(chapter.end() - chapter.start())

  // A gap never passes for a phase, nor one activity for another.
  claim if chapter.kind is :phase(activity) {
    result[2] == activity.label
  } else {
    result[2].starts_with("gap")
  }

  claim if chapter.kind is not :unsampled {
    result[5] == units.bytes(F64(peak_memory(chapter.slices)))
      and result[6] == units.bytes(F64(total_traffic(chapter.slices).read))
      and result[7] == units.bytes(F64(total_traffic(chapter.slices).written))
  }

  when: List<Text> = [clock(chapter.start()), clock(chapter.length()), label(chapter.kind)]
  if chapter.kind is :unsampled { return when }

  totals = total_traffic(chapter.slices)
  when + [
    run.mean(chapter.slices, :busy_cores).to_fixed(1),
    run.mean(chapter.slices, :active_threads).to_fixed(1),
    units.bytes(F64(peak_memory(chapter.slices))),
    units.bytes(F64(totals.read)),
    units.bytes(F64(totals.written)),
  ]
}

fn label(kind: Kind) -> Text {
  match kind {
    :phase(activity) => activity.label
    :unsampled => "gap: not sampled"
    :too_brief => "gap: too brief to label"
  }
}

// In bytes. Many samples can add up to more than an Int.
data TotalTraffic { read: i128, written: i128 }

fn total_traffic(slices: [Slice]) -> TotalTraffic {
  claim result.read == slices.sum(slice => slice.seen?.usage.read_bytes else 0)
  claim result.written == slices.sum(slice => slice.seen?.usage.written_bytes else 0)

  var totals = TotalTraffic { read: 0, written: 0 }
  for slice in slices {
    seen = slice.seen else continue
    totals.read += seen.usage.read_bytes
    totals.written += seen.usage.written_bytes
  }

  totals
}
