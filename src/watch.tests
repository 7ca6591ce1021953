import exec { FakeExec, Orphan, Script, Scripts }
import sim
import system { FakeDisk, FakeLog }
import unix { FakeProcess }
import ./fake_proc { Fake, put }
import ./scene { samples_in }

with Fs, Disk, FileInfo, FileControl = FakeDisk.new(),
  Process = FakeProcess.new(),
  Log = FakeLog.new(),
  Signals = sockets.FakeSignals.new(),
  Exec, Scripts = FakeExec.new()

// Records a solver that has used `cpu_ticks` by its first sample. `meanwhile` begins 5 ms into it.
fn record_solver(
  length: Duration,
  interval_ms: IntervalMillis,
  cpu_ticks: Int,
  meanwhile: concurrent fn(),
) -> Outcome {
  sim.set_max_delay(0ms)
  Exec.register("solver", Script { steps: [:sleep(length)] })
  tasks.all(
    () => start_and_record("solver", [], "out", interval_ms, _ => {}),
    () => {
      _ = tasks.sleep(5ms)
      pid = Exec.pid.calls[0].result else panic("it has started")
      put(Fake { pid, parent: Process.pid(), cpu_ticks })
      meanwhile()
    },
  ).0
}

test "a program is sampled from its start, at each interval, and when the watching ends" {
  (signal_at, last, expected) =
    each<(Duration, Int, SignalKind?)>((1h, 5500, none), (4500ms, 4500, :term))
  Signals.after(signal_at, :term)
  outcome = record_solver(5500ms, 2000, 200, () => {})
  expect outcome.stopped_by == expected
  expect samples_in(outcome.recorder.recording) == [(2000, 2000), (4000, 0), (last, 0)]
}

test "the tool reports when it's stopped, and only stays if it's a terminal's own command" {
  sim.set_max_delay(0ms)
  pid = Process.pid()  // The fake leads its own process group.
  (session, terminal, stays) = each((pid, 34816, true), (pid, 0, false), (77, 34816, false))
  Fs.files["/proc/{pid}/stat"] =
    Fake { pid }.stat().replace(" 0 0 0 -1", " {pid} {session} {terminal} -1").bytes
  Exec.register("solver", Script { steps: [:sleep(1h)] })
  Signals.after(1s, each(:int, :quit))  // These are left to the program.
  Signals.after(2s, :term)
  Signals.after(1m, :hup)

  began = Clock.monotonic()
  var reports = List<(Duration, Ending?)>()
  outcome = start_and_record("solver", [], "out", 1000, saved => {
    reports.push((Clock.monotonic() - began, saved.ending))
  })

  expect reports == [(2s, :left_running)] and outcome.stopped_by == :term
  expect Clock.monotonic() - began == if stays { 1h } else { 2s }
}

// An orphan of the solver's. Its times are in tenths of a second, and few pids are in use.
data Helper { pause: Tenths, life: Tenths, ticks: u8, pid: Pid }
type Tenths = Int where 0 <= it <= 12
type Pid = Int where 7000 <= it <= 7002

// Starts the helper, lets it end, and expects it to be gone a millisecond after its SIGCHLD.
fn Helper.play(self) {
  _ = tasks.sleep(100ms * @pause + 8ms)
  started_ticks = procfs.since_boot_ms() / 10
  process = Fake { pid: @pid, parent: Process.pid(), started_ticks }
  put(Fake { ..process, cpu_ticks: Int(@ticks) / 2, read_bytes: 5 })

  _ = tasks.sleep(100ms * @life)
  put(Fake { ..process, state: "Z", cpu_ticks: @ticks, read_bytes: 7 })
  Exec.orphans.push(Orphan { pid: @pid })

  _ = tasks.sleep(2ms)
  expect Exec.take_adopted(pid: @pid) called and Exec.orphans.is_empty()
  for (path, _) in process.files() { _ = Fs.files.swap_remove(path) }
}

// Records a solver whose helpers come one after another, and never at the very moment of a sample.
fn record_helpers(length: Duration, helpers: [Helper], interval_ms: IntervalMillis) -> Outcome {
  // A wait on the fake only sees the signals that were due when it began.
  var signal_at = 4ms
  for helper in helpers {
    signal_at += 100ms * (helper.pause + helper.life) + 10ms
    Signals.after(signal_at, :chld)
  }

  record_solver(length, interval_ms, 0, () => {
    for helper in helpers { helper.play() }
  })
}

test "each orphan goes as soon as it ends, its work counts once, and samples keep their times" (
  helpers: [Helper; 8],
) {
  interval_ms = each(300, 1000, 3_600_000)
  outcome = record_helpers(20_050ms, helpers, interval_ms)
  slices = outcome.recorder.recording.run.slices
  expect slices.map(slice => Int(slice.end))
    == List.filled_by(20_050 / interval_ms, at => (at + 1) * interval_ms) + [20_050]

  used = slices.map(slice => slice.seen?.usage else panic("there's no gap"))
  expect used.sum(each => each.cpu_ms) == helpers.sum(helper => Int(helper.ticks) * 10)
  expect used.sum(each => each.read_bytes) == 7 * helpers.size
}

test "an orphan that can't be read still goes at once, and leaves a gap" {
  Fs.files["/proc/7000/task/7001/stat"] = "nonsense".bytes
  outcome = record_helpers(2500ms, [Helper { pause: 11, life: 1, ticks: 9, pid: 7000 }], 1000)
  expect outcome.recorder.recording.run.slices.map(slice => slice.is_sampled())
    == [true, false, true]
}

test "an orphan that no sample sees counts toward the cores of the sample that has its work" {
  Fs.files["/proc/stat"] = fake_proc.machine_stat(16).bytes
  outcome = record_helpers(2500ms, [Helper { pause: 11, life: 1, ticks: 200, pid: 7000 }], 1000)
  expect outcome.recorder.recording.run.slices.map(slice => slice.seen?.usage.allowed_cores)
    == [none, 4, none]
}
