// The part of the report that says what hardware could save, and what the bounds leave out.
import unicode
import ./recording { Recording }
import ./run
import ./savings { Factor, Upgrade }
import ./timeline { Chapter, Kind }
import ./units { clock, percent }

pub fn bounds_table(chapters: [Chapter], length: Int, factors: [Factor]) -> Text {
  var titles: List<Text> = ["Most that could be saved"]
  for factor in factors { titles.push("{factor.text().without_trailing_zeros()}x") }
  titles.push("no limit")

  var rows: List<List<Text>> = [titles]
  for upgrade in Upgrade.all {
    var row: List<Text> = ["by {upgrade.label}"]
    for factor in factors {
      row.push(share(savings.bound(chapters, upgrade, factor), length))
    }

    row.push(share(savings.bound(chapters, upgrade, none), length))
    rows.push(row)
  }

  unicode.format_table(rows, [])
}

fn share(time: Int, length: Int) -> Text { "{clock(time)} ({percent(time, length)})" }

// Less than 1% of the run isn't worth a sentence.
fn matters(time: Int, length: Int) -> Bool { time * 100 >= length }

pub fn verdict(chapters: [Chapter], length: Int) -> Text {
  by_cores = savings.bound(chapters, :cores, none)
  by_disk = savings.bound(chapters, :disk, none)
  if not chapters.any(chapter => chapter.kind is :phase(_)) {
    "There are no phases to judge by."
  } else if not matters(max(by_cores, by_disk), length) {
    "In these phases, neither more cores nor a faster disk could save 1% of the run."
  } else if by_cores > by_disk {
    "More cores could save the most, if the parallel work scales perfectly."
  } else if by_disk > by_cores {
    "A faster disk could save the most, if the transfers wait for nothing else."
  } else {
    "More cores and a faster disk could save as much as each other."
  }
}

pub fn caveats(saved: Recording, chapters: [Chapter]) -> List<Text> {
  length = saved.run.length()
  var notes = List<Text>()

  parallel = time_in(chapters, :phase(:parallel))
  if matters(parallel, length) {
    busy = parallel_core_time(chapters) / F64(parallel)
    cores = saved.header.cores
    if busy < 0.75 * F64(cores) {
      notes.push(
        "Parallel work used {busy.to_fixed(1)} of {cores} cores. Try using the rest first."
      )
    }
  }

  bursts = run.time_on(saved.run.slices, :parallel) - savings.bound(chapters, :cores, none)
  if matters(bursts, length) {
    notes.push(
      "{share(bursts, length)} of parallel work lies outside the parallel phases, and isn't credited."
    )
  }

  unsampled = time_in(chapters, :unsampled)
  if matters(unsampled, length) {
    notes.push("{share(unsampled, length)} wasn't sampled, and the bounds leave it out.")
  }

  brief = time_in(chapters, :too_brief)
  if matters(brief, length) {
    notes.push("{share(brief, length)} was too brief to label. Try a shorter --min-phase.")
  }

  hidden = saved.run.slices.sum(slice => if has_hidden_traffic(slice) { slice.length() } else { 0 })
  if hidden > 0 {
    notes.push(
      "Linux hid some storage traffic for {share(hidden, length)}, so a disk may matter more."
    )
  }

  notes
}

fn time_in(chapters: [Chapter], kind: Kind) -> Int {
  chapters.sum(chapter => if chapter.kind == kind { chapter.length() } else { 0 })
}

fn parallel_core_time(chapters: [Chapter]) -> F64 {
  var total = 0.0
  for chapter in chapters {
    if chapter.kind != :phase(:parallel) { continue }
    total += run.mean(chapter.slices, :busy_cores) * F64(chapter.length())
  }

  total
}

fn has_hidden_traffic(slice: run.Slice) -> Bool {
  slice.seen is some(seen) and seen.usage.has_hidden_traffic
}
