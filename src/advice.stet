// The report's table of what hardware could save, and its verdict.
import unicode
import ./savings { Factor, Upgrade }
import ./timeline { Chapter }
import ./units { clock, percent }

pub fn bounds_table(chapters: [Chapter], length: Int, factors: [Factor]) -> Text {
  claim last unicode.format_table(_, _) returned text and text == result
  claim before unicode.format_table(rows, _) {
    rows.size == 3
      and rows[0] == titles(factors)
      and rows[1] == bounds_row(chapters, length, factors, :cores)
      and rows[2] == bounds_row(chapters, length, factors, :disk)
  }

  var rows: List<List<Text>> = [titles(factors)]
  rows.append(Upgrade.all.map(upgrade => bounds_row(chapters, length, factors, upgrade)))
  unicode.format_table(rows, [])
}

fn titles(factors: [Factor]) -> List<Text> {
  var row: List<Text> = ["Most that could be saved"]
  for factor in factors { row.push("{factor.text().without_trailing_zeros()}x") }
  row.push("no limit")
  row
}

fn bounds_row(chapters: [Chapter], length: Int, factors: [Factor], upgrade: Upgrade) -> List<Text> {
  claim result.size == factors.size + 2
  claim result[0] == if upgrade == :cores { "by more cores" } else { "by a faster disk" }
  claim every at, factor in factors {
    result[at + 1] == share(savings.bound(chapters, upgrade, factor), length)
  }

  claim result[factors.size + 1] == share(savings.bound(chapters, upgrade, none), length)

  var row: List<Text> = ["by {upgrade.label}"]
  for factor in factors {
    row.push(share(savings.bound(chapters, upgrade, factor), length))
  }

  row.push(share(savings.bound(chapters, upgrade, none), length))
  row
}

pub fn share(time: Int, length: Int) -> Text { "{clock(time)} ({percent(time, length)})" }

// Less than 1% of the run isn't worth a sentence.
pub fn matters(time: Int, length: Int) -> Bool { time * 100 >= length }

pub fn verdict(chapters: [Chapter], length: Int) -> Text {
  // It recommends an upgrade exactly when that has the larger bound, and could save 1% of the run.
  claim result.starts_with("More cores could") == wins(chapters, length, :cores, :disk)
  claim result.starts_with("A faster disk could") == wins(chapters, length, :disk, :cores)

  by_cores = savings.bound(chapters, :cores, none)
  by_disk = savings.bound(chapters, :disk, none)
  if not chapters.any(chapter => chapter.kind is :phase(_)) {
    "There are no phases to judge by."
  } else if not matters(max(by_cores, by_disk), length) {
    "In these phases, neither more cores nor a faster disk could save 1% of the run."
  } else if by_cores > by_disk {
    "More cores could save the most, if the parallel work scales perfectly."
  } else if by_disk > by_cores {
    "A faster disk could save the most, if the transfers wait for nothing else."
  } else {
    "More cores and a faster disk could save as much as each other."
  }
}

spec fn wins(chapters: [Chapter], length: Int, upgrade: Upgrade, other: Upgrade) -> Bool {
  saved = savings.full_credit(chapters, upgrade)
  saved > savings.full_credit(chapters, other) and 100 * saved >= length
}
