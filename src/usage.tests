fn in_one_second(used: Usage) -> Activity { used.activity(1000, none) }

test "the number of active threads separates waiting, single-threaded and parallel work" {
  expect in_one_second(idle) == :waiting
  expect in_one_second(Usage { ..idle, cpu_ms: 499 }) == :waiting
  expect in_one_second(Usage { ..idle, cpu_ms: 500 }) == :single_threaded
  expect in_one_second(Usage { ..idle, cpu_ms: 1499 }) == :single_threaded
  expect in_one_second(Usage { ..idle, cpu_ms: 1500 }) == :parallel
}

test "threads that wait for a core are still active" {
  expect in_one_second(Usage { ..idle, cpu_ms: 1000, queued_ms: 7000 }) == :parallel
  expect in_one_second(Usage { ..idle, cpu_ms: 200, queued_ms: 800 }) == :single_threaded
}

test "the larger direction of traffic names the activity" {
  expect in_one_second(Usage { ..idle, read_bytes: 90_000, written_bytes: 10_000 }) == :reading
  expect in_one_second(Usage { ..idle, read_bytes: 10_000, written_bytes: 90_000 }) == :writing
  expect in_one_second(Usage { ..idle, written_bytes: 99_999 }) == :waiting
}

test "a busy thread is only reading or writing if the traffic is heavy" {
  expect in_one_second(Usage { ..idle, cpu_ms: 1000, read_bytes: 19_999_999 }) == :single_threaded
  expect in_one_second(Usage { ..idle, cpu_ms: 1000, read_bytes: 20_000_000 }) == :reading
}

test "a blocked thread continues a transfer, and otherwise explains nothing" {
  blocked = Usage { ..idle, blocked_threads: 1 }
  expect blocked.activity(1000, :writing) == :writing
  expect blocked.activity(1000, :reading) == :reading
  expect blocked.activity(1000, :parallel) == :waiting
  expect idle.activity(1000, :writing) == :waiting
  expect in_one_second(Usage { ..blocked, written_bytes: 4096 }) == :writing
}

test "traffic alone doesn't show that storage held the program up" {
  parsing = Usage { ..idle, cpu_ms: 900, read_bytes: 50_000_000 }
  expect not parsing.waited_for_storage(1000, :reading)
  expect Usage { ..parsing, cpu_ms: 899 }.waited_for_storage(1000, :reading)
  expect Usage { ..parsing, blocked_threads: 1 }.waited_for_storage(1000, :reading)

  out_of_core = Usage { ..parsing, cpu_ms: 3000, blocked_threads: 1 }
  expect out_of_core.waited_for_storage(1000, :parallel)
  expect not Usage { ..out_of_core, blocked_threads: 0 }.waited_for_storage(1000, :parallel)
  expect not Usage { ..out_of_core, read_bytes: 0 }.waited_for_storage(1000, :parallel)
}
