// The text that an engineer reads.
import printf
import time
import unicode
import ./advice
import ./changes { MinPhase }
import ./chart
import ./recording { Ending, Recording }
import ./run
import ./savings { Factor }
import ./timeline { Chapter, Kind }
import ./units { clock }

const chart_width = 60

pub fn write(saved: Recording, min_phase: MinPhase, factors: [Factor]) -> Text {
  chapters = timeline.divide(saved.run, min_phase)
  if chapters.is_empty() {
    return heading(saved, min_phase) + "No samples were taken.\n"
  }

  length = saved.run.length()
  var conclusion = "{advice.verdict(chapters, length)}\n"
  for caveat in advice.caveats(saved, chapters) { conclusion += "{caveat}\n" }

  sections: List<Text> = [
    heading(saved, min_phase),
    chart.draw(saved.run, chapters, chart_width),
    chapter_table(chapters),
    advice.bounds_table(chapters, length, factors),
    conclusion,
  ]
  sections.join("\n")
}

fn heading(saved: Recording, min_phase: MinPhase) -> Text {
  header = saved.header
  started = time.Timestamp.of(header.started.round_down(1s))
  """
    {printf.replace_control_chars(header.command)}
    Started {started}, and {outcome(saved.ending)} after {clock(saved.run.length())}.
    Sampled every {Duration.from_ms(header.interval_ms)}. The minimum phase length is {Duration.from_ms(min_phase)}.

    """
}

fn outcome(ending: Ending?) -> Text {
  match ending {
    some(:exited(code)) => "exited with code {code}"
    some(:killed(signal)) => "was killed by signal {signal}"
    some(:ended) => "ended"
    some(:left_running) => "was left running"
    none => "the recording breaks off"
  }
}

fn chapter_table(chapters: [Chapter]) -> Text {
  var rows: List<List<Text>> = [
    ["from", "length", "phase", "cores", "threads", "memory", "read", "written"],
  ]
  for chapter in chapters {
    var row: List<Text> = [clock(chapter.start()), clock(chapter.length()), label(chapter.kind)]
    if chapter.kind is not :unsampled { row.append(measurements(chapter)) }
    rows.push(row)
  }

  unicode.format_table(rows, [:right, :right, :left, :right, :right, :right, :right, :right])
}

fn label(kind: Kind) -> Text {
  match kind {
    :phase(activity) => activity.label
    :unsampled => "gap: not sampled"
    :too_brief => "gap: too brief to label"
  }
}

fn measurements(chapter: Chapter) -> List<Text> {
  usages = chapter.slices.filter_map(slice => slice.seen?.usage)
  peak_memory = usages.map(used => used.memory_bytes).max() else panic("the chapter has samples")
  [
    run.mean(chapter.slices, :busy_cores).to_fixed(1),
    run.mean(chapter.slices, :active_threads).to_fixed(1),
    units.bytes(F64(peak_memory)),
    units.bytes(usages.sum(used => F64(used.read_bytes))),
    units.bytes(usages.sum(used => F64(used.written_bytes))),
  ]
}
