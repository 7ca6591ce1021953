// A slow, plain model of an estimate, written from README.md and NOTES.md. It divides each sample
// by its factor, where the program adds up savings, and it finds the gaps for itself.
import ./plain_report { Judged, cells, clock, labels, share, time_where }
import ./sketches { PlainSample }
import ./units

// `disk` is in hundredths, and `memory` in gigabytes.
pub data Offer { name: Text, cores: Int, disk: Int, memory: Int? }

const tolerance_ms = 10

// Every sample is in a phase, unless no activity adds up to the minimum between its two gaps.
fn samples_in_phases(samples: [PlainSample], min_phase: Int) -> List<Judged> {
  judged = plain_report.judge(samples)
  var found = List<Judged>()
  for stretch in judged.split_where(sample => sample.used is none) {
    if labels.any(label => time_where(stretch, each => each.label == label) >= min_phase) {
      found.extend(stretch)
    }
  }

  found
}

data Ratio { over: Int, under: Int }

fn Ratio.value(self) -> F64 { F64(@over) / F64(@under) }

fn factor_of(sample: Judged, offer: Offer, cores: Int, is_capped: Bool) -> Ratio {
  used = sample.used else panic("a phase has no gaps")
  var factor = Ratio { over: 1, under: 1 }
  if plain_report.is_parallel(sample) { factor = Ratio { over: offer.cores, under: cores } }

  cap = Ratio { over: used.cpu_ms + used.queued_ms, under: used.cpu_ms }
  if is_capped and used.cpu_ms > 0 and cap.value() < factor.value() { factor = cap }

  disk = Ratio { over: offer.disk, under: 100 }
  if plain_report.waits_for_storage(sample) and disk.value() > factor.value() { factor = disk }
  factor
}

fn exact_time(samples: [Judged], offer: Offer, cores: Int) -> Int {
  denominator = offer.cores * offer.disk
  numerator = samples.sum(sample => {
    factor = factor_of(sample, offer, cores, false)
    sample.ms * factor.under * (denominator / factor.over)
  })

  numerator / denominator
}

fn capped_time(samples: [Judged], offer: Offer, cores: Int) -> Int {
  var total = 0.0
  for sample in samples {
    total += F64(sample.ms) / factor_of(sample, offer, cores, true).value()
  }

  total.round().to_int() else panic("it's no longer than the run")
}

fn is_near(ms: Int, is_printed: fn(Int) -> Bool) -> Bool {
  for off in 1 - tolerance_ms..tolerance_ms {
    if ms + off >= 0 and is_printed(ms + off) { return true }
  }

  false
}

// `report` is what the report prints for the same recording and minimum.
pub fn expect_estimate(
  estimate: Str,
  report: Str,
  samples: [PlainSample],
  min_phase: Int,
  cores: Int,
  offers: [Offer],
) {
  [heading, times, conclusion] =
    estimate.split_text("\n\n").list() else panic("an estimate has three sections")
  reported = report.split_text("\n\n").list()
  expect heading == reported[0]

  in_phases = samples_in_phases(samples, min_phase)
  length = samples.sum(sample => sample.ms)
  gaps = length - in_phases.sum(sample => sample.ms)
  rows = times.lines().map(line => cells(line))
  expect rows.size == 9 and rows.all(row => row.size == offers.size + 2)

  columns: List<Offer> = [Offer { name: "recorded", cores, disk: 100, memory: none }] + offers
  for at, offer in columns {
    column = rows.map(row => row[at + 1])
    expect column[0] == offer.name
    for row, label in labels {
      own = in_phases.filter(sample => sample.label == label)
      expect is_near(exact_time(own, offer, cores), ms => column[row + 1] == clock(ms))
    }

    expect column[6] == clock(gaps)
    expect column[7] == clock(gaps + exact_time(in_phases, offer, cores))
    expect is_near(gaps + capped_time(in_phases, offer, cores), ms => column[8] == clock(ms))
  }

  peak = samples.filter_map(sample => sample.used?.memory_bytes).max() else 0
  lines = conclusion.lines()
  with_more = winner(rows[7][2..], offers, peak)
  saving = with_more.map(offer => length - gaps - exact_time(in_phases, offer, cores))
  expect lines[0] == "With more threads, {verdict(with_more, saving else 0, length)}"

  with_same = winner(rows[8][2..], offers, peak)
  capped = with_same.map(offer => length - gaps - capped_time(in_phases, offer, cores))
  expect is_near(capped else 0, ms => {
    lines[1] == "With the same threads, {verdict(with_same, ms, length)}"
  })

  passed_over = offers
    .filter(offer => is_short(offer, peak))
    .map(offer => "{offer.name} is passed over: the run used {units.bytes(F64(peak))} of memory.")
  remarks = reported[4].lines()[1..].map(line => "{line}")
  expect lines[2..].map(line => "{line}") == passed_over + remarks
}

fn is_short(offer: Offer, peak: Int) -> Bool {
  offer.memory is some(gigabytes) and F64(gigabytes) < F64(peak) / 1e9
}

// This goes by the printed times, in which fewer digits mean a shorter run.
fn winner(printed: [Text], offers: [Offer], peak: Int) -> Offer? {
  var entries = List<(Int, Text, Int)>()
  for at, time in printed {
    if not is_short(offers[at], peak) { entries.push((time.size, time, at)) }
  }

  entries.sort()
  entries.first().map(((_, _, at)) => offers[at])
}

fn verdict(best: Offer?, saving: Int, length: Int) -> Text {
  if best is some(offer) and 100 * saving >= length {
    "{offer.name} could save the most: {share(saving, length)}."
  } else {
    "none of these could save 1% of the run."
  }
}
