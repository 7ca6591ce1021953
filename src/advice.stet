// The part of the report that says what hardware could save, and what the bounds leave out.
import unicode
import ./run
import ./savings { Factor, Upgrade }
import ./timeline { Chapter }
import ./units { clock, percent }

pub fn bounds_table(chapters: [Chapter], length: Int, factors: [Factor]) -> Text {
  claim last unicode.format_table(_, _) returned text and text == result
  claim before unicode.format_table(rows, _) {
    rows.size == 3
      and rows[0] == titles(factors)
      and rows[1] == bounds_row(chapters, length, factors, :cores)
      and rows[2] == bounds_row(chapters, length, factors, :disk)
  }

  var rows: List<List<Text>> = [titles(factors)]
  rows.append(Upgrade.all.map(upgrade => bounds_row(chapters, length, factors, upgrade)))
  unicode.format_table(rows, [])
}

fn titles(factors: [Factor]) -> List<Text> {
  var row: List<Text> = ["Most that could be saved"]
  for factor in factors { row.push("{factor.text().without_trailing_zeros()}x") }
  row.push("no limit")
  row
}

fn bounds_row(chapters: [Chapter], length: Int, factors: [Factor], upgrade: Upgrade) -> List<Text> {
  claim result.size == factors.size + 2
  claim result[0] == if upgrade == :cores { "by more cores" } else { "by a faster disk" }
  claim every at, factor in factors {
    result[at + 1] == share(savings.bound(chapters, upgrade, factor), length)
  }

  claim result[factors.size + 1] == share(savings.bound(chapters, upgrade, none), length)

  var row: List<Text> = ["by {upgrade.label}"]
  for factor in factors {
    row.push(share(savings.bound(chapters, upgrade, factor), length))
  }

  row.push(share(savings.bound(chapters, upgrade, none), length))
  row
}

pub fn share(time: Int, length: Int) -> Text { "{clock(time)} ({percent(time, length)})" }

// Less than 1% of the run isn't worth a sentence.
pub fn matters(time: Int, length: Int) -> Bool { time * 100 >= length }

pub fn verdict(chapters: [Chapter], length: Int) -> Text {
  // It recommends an upgrade exactly when that has the larger bound, and could save 1% of the run.
  claim result.starts_with("More cores could") == wins(chapters, length, :cores, :disk)
  claim result.starts_with("A faster disk could") == wins(chapters, length, :disk, :cores)

  by_cores = savings.bound(chapters, :cores, none)
  by_disk = savings.bound(chapters, :disk, none)
  if not chapters.any(chapter => chapter.kind is :phase(_)) {
    "There are no phases to judge by."
  } else if not matters(max(by_cores, by_disk), length) {
    "In these phases, neither more cores nor a faster disk could save 1% of the run."
  } else if by_cores > by_disk {
    "More cores could save the most, if the parallel work scales perfectly."
  } else if by_disk > by_cores {
    "A faster disk could save the most, if the transfers wait for nothing else."
  } else {
    "More cores and a faster disk could save as much as each other."
  }
}

spec fn wins(chapters: [Chapter], length: Int, upgrade: Upgrade, other: Upgrade) -> Bool {
  saved = savings.full_credit(chapters, upgrade)
  saved > savings.full_credit(chapters, other) and 100 * saved >= length
}

pub fn caveats(slices: [run.Slice], chapters: [Chapter], cores: Int) -> List<Text> {
  unsampled = time_in(chapters, chapter => chapter.kind == :unsampled)
  brief = time_in(chapters, chapter => chapter.kind == :too_brief)
  hidden = slices.sum(slice => if has_hidden_traffic(slice) { slice.length() } else { 0 })

  remarks = remarks_on_parallel_work(chapters, cores) + [
    (unsampled, "wasn't sampled, and the bounds leave it out."),
    (brief, "was too brief to label. Try a shorter --min-phase."),
    (hidden, "had storage traffic that Linux wouldn't show, so the disk may matter more."),
  ]

  length = run.length_of(slices)
  remarks
    .filter(((time, _)) => matters(time, length))
    .map(((time, remark)) => "{share(time, length)} {remark}")
}

fn remarks_on_parallel_work(chapters: [Chapter], cores: Int) -> List<(Int, Text)> {
  // None gives more time than the bound for more cores with no limit.
  claim every remark in result { 0 <= remark.0 <= savings.full_credit(chapters, :cores) }

  underused = chapters.sum(chapter => underused_time(chapter, cores))
  bursts = chapters.sum(chapter => burst_time(chapter))
  in_doubt = chapters.sum(chapter => doubtful_time(chapter))
  [
    (underused, "of parallel work didn't fill {cores} cores. Try more threads first."),
    (bursts, "of parallel work came in bursts inside other phases, and is credited."),
    (
      in_doubt,
      "of parallel work ran on fewer than 1.5 cores, and may only be threads that take turns.",
    ),
  ]
}

fn time_in(chapters: [Chapter], is_counted: fn(Chapter) -> Bool) -> Int {
  chapters.sum(chapter => if is_counted(chapter) { chapter.length() } else { 0 })
}

// The time of a parallel phase's parallel samples, if they average under 3/4 of the cores.
fn underused_time(chapter: Chapter, cores: Int) -> Int {
  claim 0 <= result <= savings.full_credit([chapter], :cores)

  if chapter.kind != :phase(:parallel) { return 0 }
  time = run.time_on(chapter.slices, :parallel)
  active_ms = chapter.slices.sum(slice => i128(parallel_active_ms(slice)))
  if 4 * active_ms < 3 * i128(cores) * time { time } else { 0 }
}

fn parallel_active_ms(slice: run.Slice) -> Int {
  if slice.seen is some(seen) and seen.activity == :parallel { seen.usage.active_ms() } else { 0 }
}

// Parallel work inside a phase with another label.
fn burst_time(chapter: Chapter) -> Int {
  claim 0 <= result <= savings.full_credit([chapter], :cores)

  :phase(activity) = chapter.kind else return 0
  if activity == :parallel { 0 } else { run.time_on(chapter.slices, :parallel) }
}

// Parallel work, in a phase of any label, that only counts as such by its threads' wait for a core.
fn doubtful_time(chapter: Chapter) -> Int {
  // It's part of the credit for more cores, so never a gap or a sample of another activity.
  claim 0 <= result <= savings.full_credit([chapter], :cores)

  if chapter.kind is not :phase(_) { return 0 }
  chapter.slices.sum(slice => if may_be_taking_turns(slice) { slice.length() } else { 0 })
}

fn may_be_taking_turns(slice: run.Slice) -> Bool {
  seen = slice.seen else return false
  seen.activity == :parallel and 2 * seen.usage.cpu_ms < 3 * slice.length()
}

fn has_hidden_traffic(slice: run.Slice) -> Bool {
  slice.seen is some(seen) and seen.usage.has_hidden_traffic
}
