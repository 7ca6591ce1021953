import ./sketches { chapters_of }

test "the table has a bound for each upgrade and factor" {
  expect bounds_table(chapters_of("RRRSSSPPPPPP"), 12_000, [1.5, 10]) == """
    Most that could be saved  1.5x               10x                no limit
    by more cores             0:00:02.0 (16.7%)  0:00:05.4 (45.0%)  0:00:06.0 (50.0%)
    by a faster disk          0:00:01.0 (8.3%)   0:00:02.7 (22.5%)  0:00:03.0 (25.0%)

    """
}

test "the verdict names the upgrade with the larger bound" {
  (letters, opening) = each(
    ("RRRPPPP", "More cores could"),
    ("RRRPPPPWWW", "A faster disk could"),
    ("RRRPPP", "More cores and a faster disk"),
    ("SSS...", "In these phases, neither"),
    ("PP?", "There are no phases"),
  )
  expect verdict(chapters_of(letters), letters.size * 1000).starts_with(opening)
}
