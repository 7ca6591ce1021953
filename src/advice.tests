import ./sketches { chapters_of, run_from, run_of, samples_of, sketch }
import ./usage { Usage, idle }

test "the table has a bound for each upgrade and factor" {
  expect bounds_table(chapters_of("RRRSSSPPPPPP"), 12_000, [1.5, 10]) == """
    Most that could be saved  1.5x               10x                no limit
    by more cores             0:00:02.0 (16.7%)  0:00:05.4 (45.0%)  0:00:06.0 (50.0%)
    by a faster disk          0:00:01.0 (8.3%)   0:00:02.7 (22.5%)  0:00:03.0 (25.0%)

    """
}

test "the verdict names the upgrade with the larger bound" {
  (letters, opening) = each(
    ("RRRPPPP", "More cores could"),
    ("RRRPPPPWWW", "A faster disk could"),
    ("RRRPPP", "More cores and a faster disk"),
    ("SSS...", "In these phases, neither"),
    ("PP?", "There are no phases"),
  )
  expect verdict(chapters_of(letters), letters.size * 1000).starts_with(opening)
}

fn caveats_on(letters: Str) -> List<Text> {
  caveats(run_of(letters).slices, chapters_of(letters), 4)
}

test "the caveats say what the bounds count and leave out" {
  expect caveats_on("RRRQQQ") == []
  expect caveats_on("PPPQQQQQQQ")
    == ["0:00:03.0 (30.0%) of parallel work didn't fill 4 cores. Try more threads first."]
  expect caveats_on("SSSQSSS??W") == [
    "0:00:01.0 (10.0%) of parallel work came in bursts inside other phases, and is credited.",
    "0:00:02.0 (20.0%) wasn't sampled, and the bounds leave it out.",
    "0:00:01.0 (10.0%) was too brief to label. Try a shorter --min-phase.",
  ]
}

test "hidden traffic is pointed out" {
  whole = run_from(sketch("...") + samples_of([(1, Usage { ..idle, has_hidden_traffic: true })]))
  expect caveats(whole.slices, timeline.divide(whole.slices, 3000), 4) == [
    "0:00:01.0 (25.0%) had storage traffic that Linux wouldn't show, so the disk may matter more.",
  ]
}

test "a caveat's share is of the slices that it's given, wherever they begin" {
  later = run_of("??????SSSS?").slices[6..]
  expect caveats(later, timeline.divide(later, 3000), 4)
    == ["0:00:01.0 (20.0%) wasn't sampled, and the bounds leave it out."]
}
