import system { FakeDisk, FakeLog }
import tasks
import unix { FakeProcess }
import ./fake_proc { Fake, put }
import ./scene { Scene, samples_in }

with Fs, Disk, FileInfo, FileControl = FakeDisk.new(),
  Process = FakeProcess.new(),
  Log = FakeLog.new()

test "the time before the first sample is a gap, and so are a stall and a suspension" {
  var scene = Scene.attached()
  for time in [2s, 1s, 3s, 3001ms, 999ms] { scene.sample_after(time) }
  Process.time_asleep += 1h
  for time in [1s, 1s] { scene.sample_after(time) }
  scene.recorder.finish(:ended)

  expect samples_in(scene.recorder.recording) == [
    (2000, none),
    (3000, 1000),
    (6000, 3000),
    (9001, none),
    (10_000, 1000),
    (3_611_000, none),
    (3_612_000, 1000),
  ]
  expect recording.parse(io.read("out")) == scene.recorder.recording
}

test "a sample that can't be read is a gap, and its work isn't moved to a later one" {
  var scene = Scene.attached()
  scene.sample_after(1s)
  Fs.read.answer_next(:failed(:too_many))
  for _ in 0..3 { scene.sample_after(1s) }
  expect samples_in(scene.recorder.recording)
    == [(1000, none), (2000, none), (3000, none), (4000, 1000)]
  expect Log.lines.size == 1
}

test "an orphan is still followed" {
  var scene = Scene.attached()
  put(Fake { pid: 51, parent: 50 })
  scene.sample_after(1s)
  put(Fake { pid: 51, parent: 1, cpu_ticks: 100 })
  scene.sample_after(1s)
  expect samples_in(scene.recorder.recording)[1] == (2000, 2000)
}

test "counters that are out of range or run backward make a gap" {
  var scene = Scene.attached()
  scene.sample_after(1s)
  for reaped_ticks in [923_372_036_854_775_808, 0, 5, 0, 0, 0] {
    Fs.files["/proc/51/stat"] =
      "51 (child) S 50 0 0 0 -1 0 9 0 0 0 0 0 {reaped_ticks} 0 20 0 1 0 0".bytes
    Fs.files["/proc/51/status"] = []
    scene.sample_after(1s)
  }

  expect samples_in(scene.recorder.recording).map(sample => sample.1)
    == [none, none, none, 1050, none, none, 1000]
}

// The first four are from real recordings of one busy thread.
test "a tick of rounding doesn't make a short last sample parallel work" {
  (ms, ticks, last) =
    each((3, 1, "S"), (4, 1, "S"), (8, 2, "S"), (20, 3, "S"), (20, 4, "S"), (19, 4, "P"))
  var scene = Scene.attached()
  for _ in 0..2 { scene.sample_after(1s) }
  _ = tasks.sleep(Duration.from_ms(ms))
  put(Fake { pid: 50, cpu_ticks: 200 + ticks, read_bytes: 7 })
  scene.sample()
  expect scene.activities() == "?S{last}"
  expect scene.recorder.recording.run.slices[2].seen?.usage.read_bytes == 7
}

test "a stall just after the counters are read doesn't make one thread parallel work" {
  (threads, expected) = each((1, "?SSS"), (2, "?SPP"))
  var scene = Scene.attached()
  for step in 0..4 {
    _ = tasks.sleep(1s)
    put(Fake { pid: 50, cpu_ticks: threads * scene.subject.age_ms() / 10 })
    if step == 1 {
      now_ns = Process.read_clock(:since_boot)
      Process.read_clock.answer_next(now_ns)
      Process.read_clock.answer_next(now_ns + 900_000_000)
    }

    scene.sample()
    if step == 1 { _ = tasks.sleep(900ms) }
  }

  expect scene.activities() == expected
}

test "a gap is more than three of the recording's own intervals" {
  ms = each(100, 60_000)
  var scene = Scene.attached(ms)
  for time in [ms, 3 * ms, 3 * ms + 10, ms] { scene.sample_after(Duration.from_ms(time)) }
  expect scene.activities() == "?S?S"
}

test "a thread's wait for a core counts for up to the sample's own length" {
  var scene = Scene.attached(5000)
  for queued_ns in [0, 60_000_000_000] {
    _ = tasks.sleep(5s)
    put(Fake { pid: 50 })
    Fs.files["/proc/50/task/50/schedstat"] = "0 {queued_ns} 1\n".bytes
    scene.sample()
  }

  expect scene.recorder.recording.run.slices[1].seen?.usage.queued_ms == 5000
}

test "the time after the named process has gone is a gap, even if its children remain" {
  var scene = Scene.attached()
  put(Fake { pid: 51, parent: 50 })
  for _ in 0..2 { scene.sample_after(1s) }
  _ = Fs.files.swap_remove("/proc/50/stat")
  _ = tasks.sleep(1s)
  scene.sample()
  expect scene.activities() == "?S?"
}

data Job { process: Fake, is_the_solvers: Bool }

type JobEvent = work(u8) | fork(u8) | end(u8) | sample

// The tool adopts its orphans, and its zombies stay.
fn end_job(edit jobs: List<Job>, at: Int) {
  pid = jobs[at].process.pid
  jobs[at].process.state = "Z"
  for edit job in jobs {
    if job.process.parent == pid { job.process.parent = Process.pid() }
  }
}

fn Scene.expect_solvers_work(edit self, jobs: [Job]) {
  _ = tasks.sleep(1h)
  for job in jobs { put(job.process) }
  @sample()
  expect samples_in(@recorder.recording).sum(sample => sample.1 else panic("there's no gap"))
    == jobs.sum(job => if job.is_the_solvers { job.process.cpu_ticks * 10 } else { 0 })
}

test "only the solver's descendants count, whatever else is below the tool" (
  earlier_parents: [u8; 3],
  events: List<JobEvent>,
) {
  var jobs = List<Job>()
  for at, choice in earlier_parents {
    parent = jobs.get(Int(choice) % (at + 1))?.process.pid else Process.pid()
    jobs.push(Job { process: Fake { pid: 40 + at, parent }, is_the_solvers: false })
    put(jobs[at].process)
  }

  var scene = Scene.from_start(3_600_000)
  jobs.push(Job { process: Fake { pid: 50, parent: Process.pid() }, is_the_solvers: true })

  for event in events {
    live = List.filled_by(jobs.size, at => at).filter(at => jobs[at].process.state != "Z")
    if live.is_empty() { break }
    match event {
      :work(who) => jobs[live[Int(who) % live.size]].process.cpu_ticks += 1
      :fork(who) => {
        parent = jobs[live[Int(who) % live.size]]
        process = Fake { pid: 5000 + jobs.size, parent: parent.process.pid }
        jobs.push(Job { process, is_the_solvers: parent.is_the_solvers })
      }
      :end(who) => {
        // Linux keeps no trace of whose an orphan was, so another job's has to have been seen.
        at = live[Int(who) % live.size]
        if not jobs[at].is_the_solvers { scene.expect_solvers_work(jobs) }
        end_job(edit jobs, at)
      }
      :sample => scene.expect_solvers_work(jobs)
    }
  }

  scene.expect_solvers_work(jobs)
}

test "processes that take turns are single-threaded work, and together they're parallel" {
  (count, ms) = each((8, 50), (32, 200), (160, 1000))
  (cores, expected) = each((1, "S"), (2, "P"))
  var scene = Scene.from_start(ms)
  for step in 1..=8 {
    _ = tasks.sleep(Duration.from_ms(ms))
    running_ns = step * cores * ms * 1_000_000 / count
    for pid in 50..50 + count {
      put(Fake { pid, parent: if pid == 50 { 1 } else { 50 }, cpu_ticks: running_ns / 10_000_000 })
      Fs.files["/proc/{pid}/task/{pid}/schedstat"] = "{running_ns} 0 1\n".bytes
    }

    scene.sample()
  }

  expect scene.activities() == expected.repeat(8)
}

// Every job's time ends up in init's totals. This is 128 busy cores for 100 days.
test "a server that has been busy for months can still be sampled" {
  var scene = Scene.attached()
  put(Fake { pid: 1, parent: 0 })
  Fs.files["/proc/1/stat"] =
    "1 (systemd) S 0 1 1 0 -1 0 9 0 0 0 0 0 {128 * 100 * 8_640_000} 0 20 0 1 0 0".bytes
  for _ in 0..3 { scene.sample_after(1s) }
  expect scene.activities() == "?SS"
}

// Linux keeps each time in 64 bits of nanoseconds. These are in billions of ticks.
type Lifetime = Int where 0 <= it <= 1844

test "how long a process has worked already makes no difference to its samples" (
  billions: [Lifetime; 4],
  is_the_solvers: Bool,
) {
  var scene = Scene.attached()
  parent = if is_the_solvers { 50 } else { 1 }
  put(Fake { pid: 51, parent })
  for step in 0..4 {
    times = billions.map(each => "{each * 1_000_000_000 + step}").join(" ")
    Fs.files["/proc/51/stat"] = "51 (old) S {parent} 0 0 0 -1 0 9 0 0 0 {times} 20 0 1 0 0".bytes
    scene.sample_after(1s)
  }

  // The first reading has a whole life's work, and if no sample could hold that, it's no baseline.
  cpu_ms = if is_the_solvers { 1040 } else { 1000 }
  expect samples_in(scene.recorder.recording)[2..] == [(3000, cpu_ms), (4000, cpu_ms)]
}
