// Watches a process that's already running.
import sockets
import tasks
import unix
import ./hangup
import ./procfs
import ./recorder { Recorder, Subject }
import ./recording { Header, IntervalMillis, Recording }

pub type Pid = Int where it > 0

pub table Refusal | message: Str {
  not_running     | "no such process is running"
  not_allowed     | "Linux won't show its storage traffic to this user"
}

// The run is counted from the process's own start, so the time before now is a gap. `report` is
// called as soon as the recording is finished, which may be long before this returns.
pub fn record(pid: Pid, out: Path, interval_ms: IntervalMillis, report: fn(Recording)) -> Recorder {
  // A thread's id has a folder in /proc too, but isn't listed there, so it would never be sampled.
  if not procfs.every_stat().any(stat => stat.pid == pid) { fail Refusal.not_running }

  :ok(process) = Machine.process(pid) else fail Refusal.not_running
  start_time = process.start_time else panic("Linux gives each process's start")
  first = procfs.reading_of(pid) else fail Refusal.not_running
  if first.traffic is none { fail Refusal.not_allowed }

  subject = Subject { pid, started_ms: first.stat.started_ms }
  header = Header {
    command: "{process.name} (process {pid})",
    started: Clock.now() - Duration.from_ms(recorder.since_boot_ms() - subject.started_ms),
    interval_ms,
    tool_cores: Process.cpu_count(),
  }

  has_to_stay = hangup.threatens(pid)
  finished = sockets.receive_signals(hangup.stop_signals(has_to_stay), signals => {
    var watcher = Recorder.create(out, header)
    watcher.sample(subject)
    signal = watcher.follow(subject, signals, () => wait_for_exit(pid, start_time))
    watcher.finish(if signal is none { :ended } else { :left_running })
    if has_to_stay {
      report(watcher.recording)
      subject.outlast(signals, () => wait_for_exit(pid, start_time))
    }

    watcher
  })

  // Here a signal can still end a report that nobody is reading.
  if not has_to_stay { report(finished.recording) }
  finished
}

fn wait_for_exit(pid: Pid, start_time: Int) -> Bool {
  if ProcessControl.wait_for_exit(pid, start_time) is :exited { return true }

  // If the wait failed, try it again after the next sample, and not at once.
  _ = tasks.sleep(forever)
  false
}
