// Watches a program until it ends, or until a signal stops the tool.
//
// Stopping the tool finishes the recording, prints the report and leaves the program running. The
// tool then exits, unless that would kill the program. When a terminal's own command ends, Linux
// hangs up on whatever still runs there. So if the tool's exit would end that command, the tool has
// to stay until the program has ended.
//
// `run` and `attach` each fill in a Plan and a Program below, and share all the rest. Once stopped,
// `run` exits with the signal's code and `attach` with 0, which is left to src/main.stet.
import exec
import io
import sockets { SignalQueue }
import tasks
import unix { SignalKind }
import ./attach
import ./family { Subject }
import ./launch
import ./procfs
import ./recorder { Recorder }
import ./recording { Ending, Header, IntervalMillis, Recording }
import ./sampler { Sampler }

// `stopped_by` is the signal that stopped the watching, if the program was left running.
pub data Outcome { recorder: Recorder, stopped_by: SignalKind? }

// This is `run`. Here and in `attach_and_record`, `report` is called as soon as the recording is
// finished, which may be long before the function returns.
pub fn start_and_record(
  program: Str,
  arguments: [Text],
  out: Path,
  interval_ms: IntervalMillis,
  report: fn(Recording),
) -> Outcome {
  words: List<Text> = [program]
  plan = Plan {
    out,
    header: header_of((words + arguments).join(" "), Clock.now(), interval_ms),
    // The terminal sends Ctrl-C to the program too, and it's for the program to decide whether to
    // end.
    ignored_signals: [:int, :quit],
    reaps_orphans: true,
    has_to_stay: is_tool_within_its_terminals_command(),
  }

  plan.carry_out(report, () => {
    (child, subject) = launch.start(program, arguments)
    Program { subject, link: :child(child) }
  })
}

// This is `attach`. The run is counted from the process's own start, so the time before now is a
// gap.
pub fn attach_and_record(
  pid: attach.Pid,
  out: Path,
  interval_ms: IntervalMillis,
  report: fn(Recording),
) -> Outcome {
  found = attach.find(pid)
  plan = Plan {
    out,
    header: header_of("{found.name} (process {pid})", found.started(), interval_ms),
    ignored_signals: [],
    reaps_orphans: false,
    has_to_stay: is_tool_itself_the_terminals_command_of(pid),
  }

  plan.carry_out(report, () => Program { subject: found.subject, link: :attached(found) })
}

fn header_of(command: Str, started: Moment, interval_ms: IntervalMillis) -> Header {
  Header { command, started, interval_ms, tool_cores: Process.cpu_count() }
}

// A shell or a script around the tool counts, since it usually ends as soon as the tool does. An
// interactive shell doesn't: it outlasts its commands, and gives each a process group of its own.
fn is_tool_within_its_terminals_command() -> Bool {
  procfs.terminal_leader_of(Process.pid()) == Process.identity().process_group
}

// This asks about that process's terminal, and a shell or a script around the tool doesn't count.
fn is_tool_itself_the_terminals_command_of(pid: Int) -> Bool {
  procfs.terminal_leader_of(pid) == Process.pid()
}

// The program that's watched, and how this tool learns of its end.
data Program { subject: Subject, link: Link }
type Link = child(exec.ChildId) | attached(attach.Found)

// Returns false if the wait was given up first.
fn Program.wait_for_end(self) -> Bool {
  match @link {
    :child(child) => launch.wait_for_end(child)
    :attached(found) => found.wait_for_end()
  }
}

// For a program that has ended.
fn Program.ending(self) -> Ending {
  match @link {
    :child(child) => launch.reap(child)
    :attached(_) => :ended
  }
}

fn Program.reap_orphans(self, look_at: fn(Int)) {
  if @subject.adopter is not none { launch.reap_orphans(look_at) }
}

// Where to record, and what to do about signals. `reaps_orphans` has SIGCHLD caught too.
data Plan {
  out: Path,
  header: Header,
  ignored_signals: List<SignalKind>,
  reaps_orphans: Bool,
  has_to_stay: Bool,
}

fn Plan.carry_out<E>(self, report: fn(Recording), begin: fn() -> Program fails E) -> Outcome {
  // Signals stay caught through the report and after it, since one that ended the tool would hang
  // up on the program.
  if @has_to_stay {
    return @catch_signals(signals => {
      var watch = @open(begin)
      stopped_by = watch.record(signals)
      report(watch.recorder.recording)
      if stopped_by is not none { watch.outlast_program(signals) }
      Outcome { recorder: watch.recorder, stopped_by }
    })
  }

  outcome = @catch_signals(signals => {
    var watch = @open(begin)
    stopped_by = watch.record(signals)
    Outcome { recorder: watch.recorder, stopped_by }
  })

  // Signals are let go first. Printing to a full pipe waits until somebody reads it, and with them
  // caught, only SIGKILL could end that wait.
  report(outcome.recorder.recording)
  outcome
}

fn Plan.catch_signals<E>(self, work: fn(SignalQueue) -> Outcome fails E) -> Outcome {
  var caught = stop_signals(@has_to_stay).filter(kind => not @ignored_signals.has(kind))
  if @reaps_orphans { caught.push(:chld) }
  sockets.ignore_signals(@ignored_signals, () => sockets.receive_signals(caught, work))
}

// The signals that stop the watching. A tool that has to stay can't let any other end it either.
fn stop_signals(has_to_stay: Bool) -> List<SignalKind> {
  if not has_to_stay { return [:int, :term, :hup] }
  SignalKind.all.filter(
    kind => kind.can_be_received and kind is not :chld | :cont | :tstp | :urg | :winch
  )
}

// The file comes first, so that no program is started without one. It's removed if the start fails.
fn Plan.open<E>(self, begin: fn() -> Program fails E) -> Watch {
  opened = Recorder.create(@out, @header)
  program = begin() catch e {
    io.remove(@out)
    fail e
  }

  Watch { program, sampler: Sampler(program.subject, @header.interval_ms), recorder: opened }
}

type Watch { program: Program, sampler: Sampler, recorder: Recorder }

// Makes the whole recording, and returns the signal that stopped it, if one did.
fn Watch.record(edit self, signals: SignalQueue) -> SignalKind? {
  // This ends the gap before an `attach`, and gives the next sample something to compare with.
  if not @program.subject.is_seen_from_start { @sample() }

  stopped_by = @follow(signals)
  @recorder.finish(if stopped_by is none { @program.ending() } else { :left_running })
  stopped_by
}

// Samples until the program ends or a signal comes, and returns that signal. A :chld only has
// orphans reaped, since the program may be waiting for one to go.
fn Watch.follow(edit self, signals: SignalQueue) -> SignalKind? {
  interval = Duration.from_ms(@recorder.recording.header.interval_ms)
  var due = Clock.monotonic() + interval
  loop {
    (has_ended, signal) =
      tasks.race(() => @program.wait_for_end(), () => signals.next(wait: due - Clock.monotonic()))
    @program.reap_orphans(pid => @sampler.count_orphan(pid))

    is_stopped = signal is not none and signal != :chld
    if has_ended or is_stopped or Clock.monotonic() >= due {
      @sample()
      due = Clock.monotonic() + interval
    }

    if has_ended { return none }
    if is_stopped { return signal }
  }
}

fn Watch.sample(edit self) {
  if @sampler.sample() is some(sample) { @recorder.add(:sample(sample)) }
}

// Waits for the program's end, whatever signals come. Its orphans are still this tool's to reap.
fn Watch.outlast_program(self, signals: SignalQueue) {
  while not tasks.race(() => @program.wait_for_end(), () => signals.next()).0 {
    @program.reap_orphans(_ => {})
  }
}
