// The timeline as a strip of letters, with a bar chart of each measure below it.
import ./run { Slice }
import ./timeline { Chapter }
import ./units
import ./usage { Activity, Measure }

const gap_letter = "?"
const title_width = 8
const bars: List<Text> = [" ", "▁", "▂", "▃", "▄", "▅", "▆", "▇", "█"]

table title(measure: Measure) -> Str {
  :busy_cores     => "cores"
  :active_threads => "threads"
  :memory         => "memory"
  :read_rate      => "read"
  :write_rate     => "written"
}

// The time that one character stands for.
data Column { start: Int, end: Int }

pub fn draw(slices: [Slice], chapters: [Chapter], max_width: Int) -> Text {
  origin = slices[0].start
  length = run.length_of(slices)
  width = min(max_width, length)
  columns = List.filled_by(width, i => Column {
    start: origin + length * i / width,
    end: origin + length * (i + 1) / width,
  })

  var text = row("phase", columns.map(column => column.letter(chapters)), units.clock(length))
  for measure in Measure.all {
    text += bar_row(measure, columns.map(column => column.level(slices, measure)))
  }

  key = Activity.all.map(activity => "{activity.letter} {activity.label}")
  text + "{key.join(", ")}, {gap_letter} gap\n"
}

fn row(name: Str, cells: [Text], scale: Str) -> Text {
  "{name.pad_end(title_width)}|{cells.join("")}| {scale}\n"
}

fn bar_row(measure: Measure, levels: [F64?]) -> Text {
  var top = 0.0
  for level in levels { top = max(top, level else continue) }

  scale = match measure {
    :busy_cores | :active_threads => top.to_fixed(1)
    :memory => units.bytes(top)
    :read_rate | :write_rate => "{units.bytes(top)}/s"
  }

  row(title(measure), levels.map(level => bar(level, top)), scale)
}

fn bar(level: F64?, top: F64) -> Text {
  height = level else return gap_letter
  if top == 0.0 { return bars[0] }
  bars[(height / top * F64(bars.size - 1)).round().to_int() else panic("a level is finite")]
}

// The letter whose chapters together fill most of the column. A map keeps the order of its keys,
// so on a tie it's the one that comes first.
fn Column.letter(self, chapters: [Chapter]) -> Text {
  var times = Map<Text, Int>()
  for chapter in chapters {
    overlap = min(chapter.end(), @end) - max(chapter.start(), @start)
    if overlap <= 0 { continue }
    letter = if chapter.kind is :phase(activity) { activity.letter } else { gap_letter }
    times.get_or_insert(letter, 0) += overlap
  }

  times.keys().min_by(letter => -times[letter]) else panic("the chapters cover the run")
}

fn Column.level(self, slices: [Slice], measure: Measure) -> F64? {
  from = slices.partition_point(slice => slice.end <= @start)
  to = slices.partition_point(slice => slice.start < @end)
  within = slices[from..to]
  if within.any(slice => slice.is_sampled()) { run.mean(within, measure) } else { none }
}
