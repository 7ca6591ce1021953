import ./sketches { run_of }

fn memory_steps(megabytes: [Int]) -> List<Size> {
  var sampled = run.Run()
  for size in megabytes {
    used = usage.Usage { ..usage.idle, cpu_ms: 1000, memory_bytes: size * 1_000_000 }
    sampled.extend_to(sampled.length() + 1000, used)
  }

  find(sampled.slices, :single_threaded, 3000)
}

test "a lasting change in threads or memory is a step, up or down" {
  expect find(run_of("PPPPQQQPPPP").slices, :parallel, 3000) == [4, 7]
  expect find(run_of("MMMMSSSS").slices, :single_threaded, 3000) == [4]
}

test "a brief interruption neither makes a step nor hides one" {
  expect find(run_of("QQQQ..QQQQ").slices, :parallel, 3000) == []
  expect find(run_of("PPP.PQ.QQQ").slices, :parallel, 3000) == [5]
}

test "a sample that straddles a step joins the nearer level" {
  expect memory_steps([400, 400, 400, 550, 800, 800, 800]) == [4]
  expect memory_steps([400, 400, 400, 550, 650, 650, 650]) == [3]
}

test "a spike, a slow climb and a small difference aren't steps" {
  expect memory_steps([200, 200, 200, 200, 90_000, 90_000, 200, 200, 200, 200]) == []
  expect memory_steps(List.filled_by(100, i => i * 40)) == []
  expect memory_steps([1, 1, 1, 1, 100, 100, 100, 100]) == []
  expect memory_steps([1000, 1000, 1000, 1000, 1499, 1499, 1499, 1499]) == []
}
