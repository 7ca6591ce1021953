// Samples a process and its descendants, and saves each sample as it's taken.
import exec
import io
import sockets { SignalQueue }
import tasks
import unix { SignalKind }
import ./allowance { Allowance }
import ./family { Strangers }
import ./meter { Meter }
import ./procfs { Reading, Stat }
import ./recording { Ending, Header, Line, Recording, Sample }
import ./run { Run }
import ./usage { Usage }

// Samples that are further apart than this many intervals have a gap between them.
const gap_intervals = 3

// Where no thread's clock shows the work, user time and system time are rounded down to a tick
// each, and a later sample gets the rest.
const rounding_ms = 2 * procfs.tick_ms

// `started_ms` is on the clock of `since_boot_ms`. `adopter` is this tool's own pid, if it adopts
// the run's orphans.
pub data Subject { pid: Int, started_ms: Int, adopter: Int? = none }

// No orphan is taken for the run's unless the strangers are known.
fn Subject.includes(self, stat: Stat, strangers: Strangers?) -> Bool {
  stat.pid == @pid or (stat.parent == @adopter and strangers is some(known) and not known.has(stat))
}

// Reaps the adopted orphans that have ended, each after a last look at its pid. Any that are missed
// stay zombies, and are listed the next time.
pub fn Subject.reap_orphans(self, look_at: fn(Int)) {
  if @adopter is none { return }
  :ok(pids) = Exec.unreaped() else return
  for pid in pids {
    :ok(orphan) = Exec.take_adopted(pid) else continue
    look_at(pid)
    _ = exec.wait_for_end(orphan)
  }
}

// Unlike the monotonic clock, this counts the time that the machine is suspended, which is a gap.
pub fn since_boot_ms() -> Int { Process.read_clock(:since_boot) / 1_000_000 }

pub type Recorder {
  file: io.File,
  meter: Meter,
  allowance: Allowance,
  strangers: Strangers? = none,
  // When the last reading began, in the run's time. Without one there's nothing to compare with.
  baseline_ms: Int? = none,
  has_failed_to_read: Bool = false,
  pub readonly recording: Recording,
  pub readonly has_failed_to_save: Bool = false,
}

// Fails if the file exists. After this nothing fails, so that a report is always made.
pub fn Recorder.create(path: Path, header: Header) -> Recorder {
  io.save_new(path, Line.header(header).encode())
  file = io.open_to_write(path, create: false)
  Recorder {
    file,
    meter: Meter(),
    allowance: Allowance(),
    recording: Recording { header, run: Run() },
  }
}

// For a process that's about to be started. Its counters begin at zero, and nothing that's running
// yet is its own.
pub fn Recorder.count_from_start(edit self) {
  @baseline_ms = 0
  stats = procfs.every_stat() catch e {
    Log.line("chapters: the program's orphans may be missed: {e}")
    return
  }

  @strangers = Strangers.below(Process.pid(), stats)
}

// Samples until `wait_for_end` returns true or a signal comes, and returns that signal. A :chld
// only has orphans reaped, since the program may be waiting for one to go.
pub fn Recorder.follow(
  edit self,
  subject: Subject,
  signals: SignalQueue,
  wait_for_end: concurrent fn() -> Bool,
) -> SignalKind? {
  interval = Duration.from_ms(@recording.header.interval_ms)
  var due = Clock.monotonic() + interval
  loop {
    (has_ended, signal) =
      tasks.race(() => wait_for_end(), () => signals.next(wait: due - Clock.monotonic()))
    subject.reap_orphans(pid => @count_orphan(subject, pid) catch e { @leave_gap(e) })

    is_stopped = signal is not none and signal != :chld
    if has_ended or is_stopped or Clock.monotonic() >= due {
      @sample(subject)
      due = Clock.monotonic() + interval
    }

    if has_ended { return none }
    if is_stopped { return signal }
  }
}

fn Recorder.count_orphan(edit self, subject: Subject, pid: Int) {
  last = procfs.reading_of(pid) else return
  if not @is_member(subject, last.stat) { return }
  @allowance.add_orphan(last, @meter)
  @meter.add_orphan(last)
}

fn Recorder.leave_gap(edit self, failure: io.Error) {
  if not @has_failed_to_read { Log.line("chapters: there will be a gap: {failure}") }
  @has_failed_to_read = true
  @baseline_ms = none
}

pub fn Recorder.sample(edit self, subject: Subject) {
  began_ms = since_boot_ms() - subject.started_ms
  readings = @read_family(subject) catch e {
    @leave_gap(e)
    []
  }

  at_ms = since_boot_ms() - subject.started_ms
  elapsed_ms = at_ms - @recording.run.length()
  if elapsed_ms <= 0 { return }

  // This comes after the time is taken, which has to follow the counters closely.
  allowed_cores = @allowance.advance(readings, @meter) catch e {
    @leave_gap(e)
    none
  }

  var sample = Sample { at_ms, usage: none }
  baseline_ms = @baseline_ms.take()
  if readings.any(reading => reading.stat.pid == subject.pid) {
    used = @meter.advance(readings, elapsed_ms) catch meter.ImpossibleCounters(_) {
      return @add(:sample(sample))
    }

    @baseline_ms = began_ms

    // This spans both readings, since a stall in either puts its counters at an unknown time.
    longest_ms = gap_intervals * @recording.header.interval_ms
    if baseline_ms is some(since) and at_ms - since <= longest_ms {
      corrected = used.without_false_parallelism(elapsed_ms, at_ms - since + rounding_ms)
      sample.usage = Usage { ..corrected, allowed_cores }
    }
  }

  @add(:sample(sample))
}

fn Recorder.read_family(edit self, subject: Subject) -> List<Reading> {
  stats = procfs.every_stat()
  @strangers = @strangers.map(known => known.among(stats))
  family.read(stats, stat => @is_member(subject, stat))
}

fn Recorder.is_member(self, subject: Subject, stat: Stat) -> Bool {
  subject.includes(stat, @strangers) or @meter.knows(stat)
}

// Only the end is synced, so that the recording doesn't disturb the disk that it's measuring.
pub fn Recorder.finish(edit self, ending: Ending) {
  @add(:end(ending))
  @file.sync() catch e { @stop_saving(e) }
}

fn Recorder.add(edit self, line: Line) {
  // A failed write may leave half of a line, which has to stay last for the file to be read.
  claim if old @has_failed_to_save { io.File.add never called }
  claim if old @has_failed_to_save or io.File.add failed _ { @has_failed_to_save }

  @recording.add(line) catch _ { panic("lines are added in order") }
  if @has_failed_to_save { return }
  @file.add(line.encode()) catch e { @stop_saving(e) }
}

fn Recorder.stop_saving(edit self, failure: io.Error) {
  if not @has_failed_to_save { Log.line("chapters: the recording is incomplete: {failure}") }
  @has_failed_to_save = true
}
