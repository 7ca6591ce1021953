// A slow, plain model of the report's findings, written from README.md and NOTES.md. It shares no
// rule with the program. It's told only where the rows begin and what they're called, and checks
// those against the spec.
import ./sketches { PlainSample }
import ./units
import ./usage { Usage }

// `label` is none if the sample has no usage.
pub data Judged { start: Int, ms: Int, label: Text?, used: Usage? }

data Row { label: Text, samples: List<Judged> }

pub const labels: List<Text> = [
  "reading",
  "single-threaded work",
  "parallel work",
  "writing",
  "unexplained waiting",
]

fn threads(used: Usage, ms: Int) -> F64 { F64(used.cpu_ms + used.queued_ms) / F64(ms) }

fn is_transfer(label: Text?) -> Bool { label == "reading" or label == "writing" }

fn label_of(used: Usage, ms: Int, previous: Text?) -> Text {
  per_second = (used.read_bytes + used.written_bytes) * 1000 / ms
  transfer: Text = if used.written_bytes > used.read_bytes { "writing" } else { "reading" }
  is_blocked = used.blocked_threads > 0
  if threads(used, ms) >= 1.5 { return "parallel work" }
  if per_second >= 20_000_000 { return transfer }
  if threads(used, ms) >= 0.5 { return "single-threaded work" }
  if per_second >= 100_000 or (is_blocked and has_traffic(used)) { return transfer }
  if is_blocked and is_transfer(previous) and previous is some(before) { return before }
  "unexplained waiting"
}

fn has_traffic(used: Usage) -> Bool { used.read_bytes + used.written_bytes > 0 }

pub fn is_parallel(sample: Judged) -> Bool { sample.label == "parallel work" }

fn busy_cores(sample: Judged) -> F64 { F64(sample.used?.cpu_ms else 0) / F64(sample.ms) }

pub fn waits_for_storage(sample: Judged) -> Bool {
  used = sample.used else return false
  if is_transfer(sample.label) and threads(used, sample.ms) < 0.9 { return true }
  used.blocked_threads > 0 and (is_transfer(sample.label) or has_traffic(used))
}

fn megabytes_per_second(bytes: Int, ms: Int) -> F64 { F64(bytes) / F64(1000 * ms) }

// The positions of the samples in flushes, found by walking on from each heavy write.
fn flushes(samples: [PlainSample]) -> Set<Int> {
  var found = Set<Int>()
  for from, writer in samples {
    wrote = writer.used else continue
    rate = megabytes_per_second(wrote.written_bytes, writer.ms)
    if rate < 20.0 or wrote.written_bytes <= wrote.read_bytes { continue }

    for at in from + 1..samples.size {
      used = samples[at].used else break
      ms = samples[at].ms
      if used.blocked_threads == 0 or threads(used, ms) >= 0.5 { break }
      if megabytes_per_second(used.read_bytes, ms) >= 1.0 { break }
      found.add(at)
    }
  }

  found
}

pub fn judge(samples: [PlainSample]) -> List<Judged> {
  in_flushes = flushes(samples)
  var judged = List<Judged>(), start = 0
  for at, PlainSample { ms, used } in samples {
    var label = used.map(each => label_of(each, ms, judged.last()?.label))
    if in_flushes.has(at) { label = "writing" }
    judged.push(Judged { start, ms, label, used })
    start += ms
  }

  judged
}

pub fn time_where(samples: [Judged], is_counted: fn(Judged) -> Bool) -> Int {
  samples.sum(sample => if is_counted(sample) { sample.ms } else { 0 })
}

fn Row.ms(self) -> Int { @samples.sum(sample => sample.ms) }

fn Row.total(self, amount: fn(Usage) -> Int) -> F64 {
  F64(@samples.filter_map(sample => sample.used).sum(used => amount(used)))
}

pub fn clock(ms: Int) -> Text {
  tenths = ms / 100 + if ms % 100 >= 50 { 1 } else { 0 }
  "{tenths / 36_000}:{(tenths % 36_000 / 600).zero_pad(2)}:{(tenths % 600 / 10).zero_pad(2)}.{tenths % 10}"
}

pub fn share(ms: Int, length: Int) -> Text {
  "{clock(ms)} ({(F64(100 * ms) / F64(length)).to_fixed(1)}%)"
}

pub fn cells(line: Str) -> List<Text> {
  line.split_text("  ").map(cell => "{cell.trim()}").filter(cell => not cell.is_empty())
}

// The samples and gaps that lie wholly between two times. They're judged before any are left out.
pub fn part_between(samples: [PlainSample], from: Int?, to: Int?) -> List<Judged> {
  var kept = judge(samples)
  if from is some(earliest) { kept.retain(sample => sample.start >= earliest) }
  if to is some(latest) { kept.retain(sample => sample.start + sample.ms <= latest) }
  kept
}

// The heading's fourth line.
pub fn line_on(kept: [Judged]) -> Text {
  start = kept.first()?.start else return "No samples lie wholly in that part."
  end = start + kept.sum(sample => sample.ms)
  "Below, the run is only the part from {clock(start)} to {clock(end)}."
}

// The samples have to be 100 ms or longer, so that a printed time names just one of them.
// `percents` are the factors, in hundredths.
pub fn expect_findings(
  report: Str,
  samples: [Judged],
  min_phase: Int,
  cores: Int,
  percents: [Int],
) {
  [_, _, phases, bounds, conclusion] =
    report.split_text("\n\n").list() else panic("a report has five sections")
  printed = phases.lines()[1..].map(line => cells(line))

  var rows = List<Row>()
  for sample in samples {
    if printed.get(rows.size) is some(next) and next[0] == clock(sample.start) {
      rows.push(Row { label: next[2], samples: [] })
    }

    rows[rows.size - 1].samples.push(sample)
  }

  expect rows.size == printed.size
  expect_fair_labels(rows, min_phase)
  for at, row in rows { expect_figures(printed[at], row) }

  length = rows.sum(row => row.ms())
  in_phases = rows.filter(row => labels.has(row.label)).flat_map(row => row.samples)
  by_cores = time_where(in_phases, sample => is_parallel(sample))
  by_disk = time_where(in_phases, sample => waits_for_storage(sample))
  expect bounds.lines()[1..].map(line => cells(line)) == [
    bounds_row("by more cores", by_cores, percents, length),
    bounds_row("by a faster disk", by_disk, percents, length),
  ]

  verdict = if in_phases.is_empty() {
    "There are no phases"
  } else if 100 * by_cores < length and 100 * by_disk < length {
    "In these phases, neither"
  } else if by_cores == by_disk {
    "More cores and a faster disk"
  } else if by_cores > by_disk {
    "More cores could"
  } else {
    "A faster disk could"
  }

  expect conclusion.starts_with(verdict)
  expect_remarks(conclusion.lines()[1..], rows, cores)
}

fn expect_fair_labels(rows: [Row], min_phase: Int) {
  for at, row in rows {
    is_unsampled = row.label == "gap: not sampled"
    expect row.samples.all(sample => (sample.used is none) == is_unsampled)
    if is_unsampled { continue }

    long_enough =
      labels.filter(label => time_where(row.samples, each => each.label == label) >= min_phase)
    if row.label != "gap: too brief to label" {
      expect long_enough.has(row.label)
      continue
    }

    expect long_enough.is_empty()
    for beside in [at - 1, at + 1] {
      if rows.get(beside) is some(neighbor) { expect neighbor.label == "gap: not sampled" }
    }
  }
}

fn expect_figures(printed: [Text], row: Row) {
  expect printed[1] == clock(row.ms())
  peak = row.samples.filter_map(sample => sample.used?.memory_bytes).max() else {
    expect printed.size == 3
    return
  }

  // An average that's halfway between two tenths may be rounded to either.
  for (cell, busy_ms) in [
    (printed[3], row.total(used => used.cpu_ms)),
    (printed[4], row.total(used => used.cpu_ms + used.queued_ms)),
  ] {
    expect cell.to_float() is some(shown) and (shown - busy_ms / F64(row.ms())).abs() < 0.050001
  }

  expect printed[5..] == [
    units.bytes(F64(peak)),
    units.bytes(row.total(used => used.read_bytes)),
    units.bytes(row.total(used => used.written_bytes)),
  ]
}

fn bounds_row(title: Str, ms: Int, percents: [Int], length: Int) -> List<Text> {
  var row: List<Text> = [title]
  for percent in percents {
    row.push(share((ms * (percent - 100)).ceil_div(percent), length))
  }

  row + [share(ms, length)]
}

fn expect_remarks(printed: [Str], rows: [Row], cores: Int) {
  var underused = 0, bursts = 0, turns = 0, unsampled = 0, brief = 0, hidden = 0
  for row in rows {
    hidden += time_where(row.samples, sample => sample.used?.has_hidden_traffic == true)
    if labels.has(row.label) {
      turns += time_where(row.samples, sample => is_parallel(sample) and busy_cores(sample) < 1.5)
    }

    if row.label == "gap: not sampled" {
      unsampled += row.ms()
    } else if row.label == "gap: too brief to label" {
      brief += row.ms()
    } else if row.label != "parallel work" {
      bursts += time_where(row.samples, sample => is_parallel(sample))
    } else {
      parallel = Row { ..row, samples: row.samples.filter(sample => is_parallel(sample)) }
      active_ms = parallel.total(used => used.cpu_ms + used.queued_ms)
      if active_ms < 0.75 * F64(cores * parallel.ms()) { underused += parallel.ms() }
    }
  }

  length = rows.sum(row => row.ms())
  due: List<(Int, Text)> = [
    (underused, "of parallel work didn't fill {cores} cores"),
    (bursts, "of parallel work came in bursts"),
    (turns, "of parallel work ran on fewer than 1.5 cores"),
    (unsampled, "wasn't sampled"),
    (brief, "was too brief"),
    (hidden, "had storage traffic"),
  ]

  openings =
    due.filter(((ms, _)) => 100 * ms >= length).map(((ms, words)) => "{share(ms, length)} {words}")
  expect printed.size == openings.size
  for at, opening in openings { expect printed[at].starts_with(opening) }
}
