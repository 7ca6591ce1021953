import ./sketches { blocked, run_from, run_of, samples_of, sketch }
import ./usage

fn starts_in(window: Window, whole: Run) -> List<Int> {
  window.part_of(whole).map(slice => slice.start)
}

test "a slice is inside if it begins at one limit or ends at the other" {
  whole = run_of("SS?PP")
  expect starts_in(Window { from: 1s, to: 4s }, whole) == [1000, 2000, 3000]
  expect starts_in(Window { from: 1s + 1us, to: 4s - 1us }, whole) == [2000]
  expect starts_in(Window { from: 1us, to: 5s - 1us }, whole) == [1000, 2000, 3000]
}

test "nothing is split, even if both limits fall in one slice" {
  window = each(
    Window { from: 1200ms, to: 1800ms },
    Window { from: 1500ms, to: 2500ms },
    Window { from: 3s },
    Window { from: 1h, to: 2h },
    Window { to: 0s },
  )
  expect starts_in(window, run_of("S?P")) == []
  expect starts_in(window, Run()) == []
}

test "a limit that's left out is no limit, even in a run of over a year" {
  year = 8760h.ms()
  whole = run_from(sketch("S") + samples_of([(year / 1000 - 1, none), (year / 1000, none)]))
  expect starts_in(Window {}, whole) == [0, 1000, year]
  expect starts_in(Window { from: 8760h }, whole) == [year]
  expect starts_in(Window { to: 8760h }, whole) == [0, 1000]
}

test "a wait keeps its activity when the transfer that led to it is left out" {
  (transfer, activity) = each(("W", usage.Activity.writing), ("R", usage.Activity.reading))
  whole = run_from(sketch(transfer) + samples_of([(3, blocked)]))
  expect run.time_on(Window { from: 2s }.part_of(whole), activity) == 2000
}
