import system { FakeDisk }
import ./fake_proc { Fake, put }

with Fs, Disk, FileInfo, FileControl = FakeDisk.new()

test "a stat line is read whatever the process calls itself" {
  name = each("cat", "a) S 9 (b", "two\nlines")
  line =
    "1977 ({name}) D 1964 1964 1418 0 -1 4194304 103 50 7 8 1 20 300 4000 20 0 1 0 3327 3133440\n"
  expect parse_stat(line) == Stat {
    pid: 1977,
    started_ms: 33_270,
    parent: 1964,
    state: :blocked,
    total: Effort { cpu_ms: 43_210, page_faults: 153 },
    reaped: Effort { cpu_ms: 43_000, page_faults: 50 },
  }

  expect parse_stat("1977 (cat) R 1") is none
}

test "traffic is what reached storage" {
  expect parse_traffic(
    "rchar: 1\nwchar: 2\nread_bytes: 3\nwrite_bytes: 4\ncancelled_write_bytes: 5\n"
  ) == Traffic { read: 3, written: 4 }
}

test "a process is read with its threads, even if its traffic is hidden" {
  put(Fake { pid: 7, state: "D", cpu_ticks: 2 })
  Fs.denied = ["/proc/7/io"]
  reading = reading_of(7) else panic("it's there")
  expect reading.traffic is none and reading.memory_bytes == 2_048_000
  expect reading.threads
    == [Thread { id: 7, is_blocked: true, running_ns: 20_000_000, queued_ns: 500 }]
  expect every_stat() == [reading.stat]
  expect reading_of(8) is none
}

test "a file that makes no sense isn't taken for a process that has gone" {
  Fs.files["/proc/7/stat"] = "7 (solver)\n".bytes
  expect stat_of(7) fails io.Error { reason: :unsupported, .. }
}

test "each thread has its own state and times, and counts even if the kernel keeps none" {
  put(Fake { pid: 7, cpu_ticks: 2 })
  for (id, state) in [(8, "D"), (9, "S")] {
    Fs.files["/proc/7/task/{id}/stat"] = Fake { pid: id, state }.stat().bytes
  }

  Fs.files["/proc/7/task/8/schedstat"] = "30 40 1\n".bytes
  expect reading_of(7)?.threads == [
    Thread { id: 7, is_blocked: false, running_ns: 20_000_000, queued_ns: 500 },
    Thread { id: 8, is_blocked: true, running_ns: 30, queued_ns: 40 },
    Thread { id: 9, is_blocked: false, running_ns: 0, queued_ns: 0 },
  ]
}

test "a zombie is told from a process that's being reaped, and from one that's stopped" {
  expect ["Z", "X", "T"].map(state => parse_stat(Fake { pid: 7, state }.stat())?.state)
    == [:has_ended, :is_being_reaped, :live]
}

// As Linux shows a solver whose main has called pthread_exit, to any user but root.
test "a process whose main thread has ended still has its memory and its traffic" {
  put(Fake { pid: 8, read_bytes: 9000 })
  Fs.files["/proc/7/task/8/stat"] = Fs.files["/proc/8/stat"]
  put(Fake { pid: 7, state: "Z", thread_count: 2 })

  Fs.files["/proc/7/status"] = "Name:\tsolver\nThreads:\t2\n".bytes
  Fs.denied = ["/proc/7/io"]
  reading = reading_of(7) else panic("it's there")
  expect (reading.memory_bytes, reading.traffic?.read, reading.stat.state)
    == (2_048_000, 9000, :live)
}

test "a process is read in full while any of its threads is left" {
  // A thread that's "gone" ends just after it's listed.
  states = [each("R", "Z"), each("R", "D", "gone", "none"), each("S", "gone", "none")]
  is_root = each(true, false)
  is_hidden = not is_root and each(true, false)
  thread_count = states.count(state => state is not "gone" | "none")
  for at, state in states {
    if state == "none" { continue }
    id = 7 + at
    thread = Fake { pid: id, state: if state == "gone" { "R" } else { state }, thread_count }
    Fs.files["/proc/7/task/{id}/stat"] = thread.stat().bytes
    if state == "gone" { continue }

    put(Fake { ..thread, read_bytes: 9000 })
    if state == "Z" { Fs.files["/proc/{id}/status"] = "Name:\tsolver\n".bytes }
    if is_hidden or (state == "Z" and not is_root) { Fs.denied.push("/proc/{id}/io") }
  }

  is_running = states.any(state => state is "R" | "D" | "S")
  reading = reading_of(7) else panic("it's there")
  expect (reading.stat.state == :has_ended) == not is_running
  expect reading.memory_bytes == if is_running { 2_048_000 } else { 0 }
  expect reading.traffic?.read
    == if is_root or (is_running and not is_hidden) { some(9000) } else { none }
}

test "a thread's cores are read from its list of ranges" {
  expect parse_allowed_cores(
    "Name:\tx\nCpus_allowed:\tf0d\nCpus_allowed_list:\t0,2-3,8-11\nMems_allowed:\t1\n"
  ) == [0, 2, 3, 8, 9, 10, 11]
  expect parse_allowed_cores("Name:\tx\n") == []
  expect parse_allowed_cores("Name:\tx\nCpus_allowed_list:\t0-\n") is none
}
