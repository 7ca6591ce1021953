import exec { FakeExec, Scripts }
import sim
import system { FakeDisk, FakeLog }
import unix { FakeProcess }
import ./fake_proc { Fake, put, put_thread }
import ./sketches { run_of }

with Fs, Disk, FileInfo, FileControl = FakeDisk.new(),
  Process = FakeProcess.new(),
  Log = FakeLog.new(),
  Signals = sockets.FakeSignals.new(),
  Exec, Scripts = FakeExec.new()

const header = Header {
  command: "solver",
  started: Moment.epoch(),
  interval_ms: 1000,
  tool_cores: 4,
}

// A solver that keeps one core busy.
type Scene { subject: Subject, watcher: Recorder }

fn Scene.new(interval_ms: recording.IntervalMillis = 1000) -> Scene {
  sim.set_max_delay(0ms)  // These tests compare exact times.
  Scene {
    subject: Subject { pid: 50, started_ms: since_boot_ms() },
    watcher: Recorder.create("out", Header { ..header, interval_ms }),
  }
}

fn Scene.sample_after(edit self, time: Duration) {
  _ = tasks.sleep(time)
  put(Fake { pid: 50, cpu_ticks: (since_boot_ms() - @subject.started_ms) / 10 })
  @watcher.sample(@subject)
}

// Each slice's end, and its processor time if it was sampled.
fn samples_in(saved: Recording) -> List<(Int, Int?)> {
  saved.run.slices.map(slice => (slice.end, slice.seen?.usage.cpu_ms))
}

test "the time before the first sample is a gap, and so are a stall and a suspension" {
  var scene = Scene()
  for time in [2s, 1s, 3s, 3001ms, 999ms] { scene.sample_after(time) }
  Process.time_asleep += 1h
  for time in [1s, 1s] { scene.sample_after(time) }
  scene.watcher.finish(:ended)

  expect samples_in(scene.watcher.recording) == [
    (2000, none),
    (3000, 1000),
    (6000, 3000),
    (9001, none),
    (10_000, 1000),
    (3_611_000, none),
    (3_612_000, 1000),
  ]
  expect recording.parse(io.read("out")) == scene.watcher.recording
}

test "a sample that can't be read is a gap, and its work isn't moved to a later one" {
  var scene = Scene()
  scene.sample_after(1s)
  Fs.read.answer_next(:failed(:too_many))
  for _ in 0..3 { scene.sample_after(1s) }
  expect samples_in(scene.watcher.recording)
    == [(1000, none), (2000, none), (3000, none), (4000, 1000)]
  expect Log.lines.size == 1
}

test "an orphan is still followed" {
  var scene = Scene()
  put(Fake { pid: 51, parent: 50 })
  scene.sample_after(1s)
  put(Fake { pid: 51, parent: 1, cpu_ticks: 100 })
  scene.sample_after(1s)
  expect samples_in(scene.watcher.recording)[1] == (2000, 2000)
}

test "a full disk stops the saving, but not the sampling" {
  var scene = Scene()
  scene.sample_after(1s)
  Fs.free_bytes = 10
  scene.sample_after(1s)
  Fs.free_bytes = 1_000_000
  scene.sample_after(1s)
  scene.watcher.finish(:ended)

  expect scene.watcher.has_failed_to_save and Log.lines.size == 1
  expect scene.watcher.recording.run.length() == 3000
  expect samples_in(recording.parse(io.read("out"))) == [(1000, none)]
}

test "an earlier recording is never overwritten" {
  io.save("out", "precious")
  expect Recorder.create("out", header) fails io.Error { reason: :exists, .. }
  expect io.read_text("out") == "precious"
}

test "counters that are out of range or run backward make a gap" {
  var scene = Scene()
  scene.sample_after(1s)
  for reaped_ticks in [923_372_036_854_775_808, 0, 5, 0, 0, 0] {
    Fs.files["/proc/51/stat"] =
      "51 (child) S 50 0 0 0 -1 0 9 0 0 0 0 0 {reaped_ticks} 0 20 0 1 0 0".bytes
    Fs.files["/proc/51/status"] = []
    scene.sample_after(1s)
  }

  expect samples_in(scene.watcher.recording).map(sample => sample.1)
    == [none, none, none, 1050, none, none, 1000]
}

fn Scene.activities(self) -> Text {
  @watcher.recording.run.slices.map(slice => slice.seen?.activity.letter else "?").join("")
}

// The first four are from real recordings of one busy thread.
test "a tick of rounding doesn't make a short last sample parallel work" {
  (ms, ticks, last) =
    each((3, 1, "S"), (4, 1, "S"), (8, 2, "S"), (20, 3, "S"), (20, 4, "S"), (19, 4, "P"))
  var scene = Scene()
  for _ in 0..2 { scene.sample_after(1s) }
  _ = tasks.sleep(Duration.from_ms(ms))
  put(Fake { pid: 50, cpu_ticks: 200 + ticks, read_bytes: 7 })
  scene.watcher.sample(scene.subject)
  expect scene.activities() == "?S{last}"
  expect scene.watcher.recording.run.slices[2].seen?.usage.read_bytes == 7
}

test "a stall just after the counters are read doesn't make one thread parallel work" {
  (threads, expected) = each((1, "?SSS"), (2, "?SPP"))
  var scene = Scene()
  for step in 0..4 {
    _ = tasks.sleep(1s)
    put(Fake { pid: 50, cpu_ticks: threads * (since_boot_ms() - scene.subject.started_ms) / 10 })
    if step == 1 {
      now_ns = Process.read_clock(:since_boot)
      Process.read_clock.answer_next(now_ns)
      Process.read_clock.answer_next(now_ns + 900_000_000)
    }

    scene.watcher.sample(scene.subject)
    if step == 1 { _ = tasks.sleep(900ms) }
  }

  expect scene.activities() == expected
}

test "a gap is more than three of the recording's own intervals" {
  ms = each(100, 60_000)
  var scene = Scene(ms)
  for time in [ms, 3 * ms, 3 * ms + 10, ms] { scene.sample_after(Duration.from_ms(time)) }
  expect scene.activities() == "?S?S"
}

test "a thread's wait for a core counts for up to the sample's own length" {
  var scene = Scene(5000)
  for queued_ns in [0, 60_000_000_000] {
    _ = tasks.sleep(5s)
    put(Fake { pid: 50 })
    Fs.files["/proc/50/task/50/schedstat"] = "0 {queued_ns} 1\n".bytes
    scene.watcher.sample(scene.subject)
  }

  expect scene.watcher.recording.run.slices[1].seen?.usage.queued_ms == 5000
}

test "the time after the named process has gone is a gap, even if its children remain" {
  var scene = Scene()
  put(Fake { pid: 51, parent: 50 })
  for _ in 0..2 { scene.sample_after(1s) }
  _ = Fs.files.swap_remove("/proc/50/stat")
  _ = tasks.sleep(1s)
  scene.watcher.sample(scene.subject)
  expect scene.activities() == "?S?"
}

test "a program is sampled from its start, at each interval, and when the watching ends" {
  (signal_at, last, expected) =
    each<(Duration, Int, SignalKind?)>((1h, 5500, none), (4500ms, 4500, :term))
  var scene = Scene(2000)
  scene.watcher.count_from_start()
  put(Fake { pid: 50, cpu_ticks: 200 })
  Signals.after(signal_at, :term)
  ends_at = Clock.monotonic() + 5500ms
  signal = sockets.receive_signals([:term], signals => {
    scene.watcher.follow(
      scene.subject,
      signals,
      () => tasks.sleep(ends_at - Clock.monotonic()) is :woke,
    )
  })

  expect signal == expected
  expect samples_in(scene.watcher.recording) == [(2000, 2000), (4000, 0), (last, 0)]
}

test "a recording whose end can't be synced counts as incomplete" {
  var scene = Scene()
  scene.sample_after(1s)
  Disk.sync_yielding.answer_next(:failed(:full))
  scene.watcher.finish(:ended)
  expect scene.watcher.has_failed_to_save and Log.lines.size == 1
}

test "whatever the disk does, the report is complete and what was saved can be read" {
  var scene = Scene()
  lines = run_of("SPR?W").slices
    .map(slice => Line.sample(Sample { at_ms: slice.end, usage: slice.seen?.usage }))
  simulate(() => {
    for line in lines { scene.watcher.add(line) }
    scene.watcher.finish(:ended)
  })

  expect scene.watcher.recording == Recording { header, run: run_of("SPR?W"), ending: :ended }
  Disk.restart(Sim.below(10))
  saved = recording.parse(io.read("out"))
  expect saved.run.slices == run_of("SPR?W").slices.first_items(saved.run.slices.size)
  if not scene.watcher.has_failed_to_save { expect saved == scene.watcher.recording }
}

test "a power cut at any point leaves a recording that can be read" {
  var scene = Scene()
  whole = run_of("SPR?W".repeat(each(0, 1, 30)))
  for slice in whole.slices {
    scene.watcher.add(:sample(Sample { at_ms: slice.end, usage: slice.seen?.usage }))
  }

  Disk.restart(each(0..10))
  saved = recording.parse(io.read("out"))
  expect saved.header == header and saved.ending is none
  expect saved.run.slices == whole.slices.first_items(saved.run.slices.size)
}

data Job { process: Fake, is_the_solvers: Bool }

type JobEvent = work(u8) | fork(u8) | end(u8) | sample

// The tool adopts its orphans, and its zombies stay.
fn end_job(edit jobs: List<Job>, at: Int) {
  pid = jobs[at].process.pid
  jobs[at].process.state = "Z"
  for edit job in jobs {
    if job.process.parent == pid { job.process.parent = Process.pid() }
  }
}

fn Scene.expect_solvers_work(edit self, jobs: [Job]) {
  _ = tasks.sleep(1h)
  for job in jobs { put(job.process) }
  @watcher.sample(@subject)
  expect samples_in(@watcher.recording).sum(sample => sample.1 else panic("there's no gap"))
    == jobs.sum(job => if job.is_the_solvers { job.process.cpu_ticks * 10 } else { 0 })
}

test "only the solver's descendants count, whatever else is below the tool" (
  earlier_parents: [u8; 3],
  events: List<JobEvent>,
) {
  var scene = Scene(3_600_000), jobs = List<Job>()
  for at, choice in earlier_parents {
    parent = jobs.get(Int(choice) % (at + 1))?.process.pid else Process.pid()
    jobs.push(Job { process: Fake { pid: 40 + at, parent }, is_the_solvers: false })
    put(jobs[at].process)
  }

  scene.subject.adopter = Process.pid()
  scene.watcher.count_from_start()
  jobs.push(Job { process: Fake { pid: 50, parent: Process.pid() }, is_the_solvers: true })

  for event in events {
    live = List.filled_by(jobs.size, at => at).filter(at => jobs[at].process.state != "Z")
    if live.is_empty() { break }
    match event {
      :work(who) => jobs[live[Int(who) % live.size]].process.cpu_ticks += 1
      :fork(who) => {
        parent = jobs[live[Int(who) % live.size]]
        process = Fake { pid: 5000 + jobs.size, parent: parent.process.pid }
        jobs.push(Job { process, is_the_solvers: parent.is_the_solvers })
      }
      :end(who) => {
        // Linux keeps no trace of whose an orphan was, so another job's has to have been seen.
        at = live[Int(who) % live.size]
        if not jobs[at].is_the_solvers { scene.expect_solvers_work(jobs) }
        end_job(edit jobs, at)
      }
      :sample => scene.expect_solvers_work(jobs)
    }
  }

  scene.expect_solvers_work(jobs)
}

test "processes that take turns are single-threaded work, and together they're parallel" {
  (count, ms) = each((8, 50), (32, 200), (160, 1000))
  (cores, expected) = each((1, "S"), (2, "P"))
  var scene = Scene(ms)
  scene.watcher.count_from_start()
  for step in 1..=8 {
    _ = tasks.sleep(Duration.from_ms(ms))
    running_ns = step * cores * ms * 1_000_000 / count
    for pid in 50..50 + count {
      put(Fake { pid, parent: if pid == 50 { 1 } else { 50 }, cpu_ticks: running_ns / 10_000_000 })
      Fs.files["/proc/{pid}/task/{pid}/schedstat"] = "{running_ns} 0 1\n".bytes
    }

    scene.watcher.sample(scene.subject)
  }

  expect scene.activities() == expected.repeat(8)
}

// Every job's time ends up in init's totals. This is 128 busy cores for 100 days.
test "a server that has been busy for months can still be sampled" {
  var scene = Scene()
  put(Fake { pid: 1, parent: 0 })
  Fs.files["/proc/1/stat"] =
    "1 (systemd) S 0 1 1 0 -1 0 9 0 0 0 0 0 {128 * 100 * 8_640_000} 0 20 0 1 0 0".bytes
  for _ in 0..3 { scene.sample_after(1s) }
  expect scene.activities() == "?SS"
}

// Linux keeps each time in 64 bits of nanoseconds. These are in billions of ticks.
type Lifetime = Int where 0 <= it <= 1844

test "how long a process has worked already makes no difference to its samples" (
  billions: [Lifetime; 4],
  is_the_solvers: Bool,
) {
  var scene = Scene()
  parent = if is_the_solvers { 50 } else { 1 }
  put(Fake { pid: 51, parent })
  for step in 0..4 {
    times = billions.map(each => "{each * 1_000_000_000 + step}").join(" ")
    Fs.files["/proc/51/stat"] = "51 (old) S {parent} 0 0 0 -1 0 9 0 0 0 {times} 20 0 1 0 0".bytes
    scene.sample_after(1s)
  }

  // The first reading has a whole life's work, and if no sample could hold that, it's no baseline.
  cpu_ms = if is_the_solvers { 1040 } else { 1000 }
  expect samples_in(scene.watcher.recording)[2..] == [(3000, cpu_ms), (4000, cpu_ms)]
}

// What one thread does in a sample. Each bit of `mask` allows it a core.
data Shift { is_working: Bool, mask: Mask }
type Mask = Int where 1 <= it <= 255
data Round { shifts: [Shift; 4], is_long: Bool, is_stalled: Bool }

fn cores_in(mask: Int) -> List<Int> {
  List.filled_by(8, core => core).filter(core => ((mask >> core) & 1) == 1)
}

// Two processes have two threads each. Linux has room for eight cores, of which seven are online.
test "a recording's cores are those that its working threads had for most of its parallel time" (
  rounds: List<Round>,
) {
  var scene = Scene(), running_ms = [0, 0, 0, 0], times = [0; 8]
  scene.watcher.count_from_start()
  Fs.files["/proc/stat"] = fake_proc.machine_stat(7).bytes

  for round in rounds {
    is_gap = round.is_long and round.is_stalled
    ms = if is_gap { 4000 } else if round.is_long { 2000 } else { 1000 }
    _ = tasks.sleep(Duration.from_ms(ms))

    var allowed = 0
    for at, shift in round.shifts {
      if shift.is_working {
        running_ms[at] += ms
        allowed = allowed | (shift.mask & 127)
      }
    }

    for at, shift in round.shifts {
      (id, first) = (50 + at, at - at % 2)
      thread = Fake {
        pid: id,
        parent: if first == 0 { 1 } else { 50 },
        cpu_ticks: (running_ms[first] + running_ms[first + 1]) / 10,
        allowed_cores: cores_in(shift.mask).map(core => "{core}").join(","),
      }

      if at == first { put(thread) } else { put_thread(thread, 50 + first) }
      Fs.files["/proc/{50 + first}/task/{id}/schedstat"] =
        "{running_ms[at] * 1_000_000} 0 1\n".bytes
    }

    scene.watcher.sample(scene.subject)
    is_parallel = not is_gap and round.shifts.count(shift => shift.is_working) >= 2
    if is_parallel { times[cores_in(allowed).size] += ms }
  }

  times[0] = 0
  longest = times.max() else 0
  due = if longest == 0 { some(4) } else { times.find_last_where(time => time == longest) }
  expect scene.watcher.recording.cores() == due
  expect recording.parse(io.read("out")).cores() == due
}

test "a thread that ends during a sample counts toward its cores, and not toward the next one's" {
  var scene = Scene()
  scene.watcher.count_from_start()
  Fs.files["/proc/stat"] = fake_proc.machine_stat(16).bytes
  put_thread(Fake { pid: 51, allowed_cores: "3-8" }, 50)
  Fs.files["/proc/50/task/51/schedstat"] = "1000 0 1\n".bytes
  for _ in 0..3 {
    scene.sample_after(1s)
    _ = Fs.files.swap_remove("/proc/50/task/51/stat")
  }

  expect scene.watcher.recording.run.slices.map(slice => slice.seen?.usage.allowed_cores)
    == [9, 9, 4]
}
