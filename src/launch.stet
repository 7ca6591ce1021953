// Starts a program as a shell would, and watches it until it ends.
import exec
import io
import sockets
import system
import unix { SignalKind }
import ./hangup
import ./recorder { Recorder, Subject }
import ./recording { Ending, Header, IntervalMillis, Recording }

pub type StartFailure = not_runnable | failed(system.FsError)

// `signal` is the one that stopped the watching, if the program was left running.
pub data Outcome { watcher: Recorder, signal: SignalKind? }

// `report` is called as soon as the recording is finished, which may be long before this returns.
pub fn record(
  program: Str,
  arguments: [Text],
  out: Path,
  interval_ms: IntervalMillis,
  report: fn(Recording),
) -> Outcome {
  var words: List<Text> = [program]
  words.extend(arguments)
  header = Header {
    command: words.join(" "),
    started: Clock.now(),
    interval_ms,
    tool_cores: Process.cpu_count(),
  }

  // The terminal sends Ctrl-C to the program too, and it's for the program to decide whether to
  // end.
  ignored: List<SignalKind> = [:int, :quit]
  has_to_stay = hangup.threatens_children()
  caught = hangup.stop_signals(has_to_stay).filter(kind => not ignored.has(kind)) + [:chld]
  outcome = sockets.ignore_signals(ignored, () => sockets.receive_signals(caught, signals => {
    var watcher = Recorder.create(out, header)

    // Adopting orphans keeps a worker in sight after the launcher that started it has gone.
    adopter = if Exec.adopt_orphans() is :done { some(Process.pid()) } else { none }
    watcher.count_from_start()
    started_ms = recorder.since_boot_ms()
    child = start(program, arguments) catch e {
      io.remove(out)
      fail e
    }

    subject = Subject { pid: Exec.pid(child), started_ms, adopter }

    signal = watcher.follow(subject, signals, () => wait_for_end(child))
    watcher.finish(if signal is none { reap(child) } else { :left_running })
    if has_to_stay {
      report(watcher.recording)
      if signal is not none { subject.outlast(signals, () => wait_for_end(child)) }
    }

    Outcome { watcher, signal }
  }))

  // Here a signal can still end a report that nobody is reading.
  if not has_to_stay { report(outcome.watcher.recording) }
  outcome
}

// The child is detached, so that it runs on even if this tool crashes or is killed.
fn start(program: Str, arguments: [Text]) -> exec.ChildId {
  options = exec.Start {
    input: :inherit,
    output: :inherit,
    error: :inherit,
    group: :inherit,
    passes_inherited_fds: true,
  }

  match exec.start_detached(exec.any_program(program, arguments), options) {
    :started(child) => child
    :not_runnable => fail StartFailure.not_runnable
    :failed(reason) => fail StartFailure.failed(reason)
  }
}

// The child stays a zombie until after the last sample, which so has its final counters.
fn wait_for_end(child: exec.ChildId) -> Bool { Exec.wait_without_reaping(child) is :exited }

fn reap(child: exec.ChildId) -> Ending {
  match exec.wait_for_end(child) {
    :exited(code) => :exited(code)
    :killed(signal) => :killed(signal)
    :gone | :timed_out => panic("the child has ended, and nothing else reaps it")
  }
}
