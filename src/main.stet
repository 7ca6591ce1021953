// The command line, and the exit codes.
import cli
import exec
import io
import sockets
import system
import unix
import ./attach
import ./changes { MinPhase }
import ./estimate { Candidate }
import ./launch
import ./machines { Machine }
import ./recording { Recording }
import ./report
import ./savings
import ./speedup { Speedup }
import ./watch
import ./window { Window }

// This tool never signals what it watches.
claim never uses Exec.signal
claim never uses Exec.signal_adopted
claim never uses ProcessControl except [ProcessControl.wait_for_exit]

// The only file that this tool writes to or removes is one that it has just created. What the
// program that it starts does is that program's business.
claim before io.open_to_write(opened, _, _) { io.save_new(path: opened) returned _ }
claim before io.remove(removed, _) { io.save_new(path: removed) returned _ }

claim never uses files except [
  files.read,
  io.save_new,
  io.open_to_write,
  io.File.add,
  io.File.sync,
  io.remove,
  exec.start_detached,
]

// Every command's report goes by the same options and defaults.
claim never uses report.write except [Chapters.report_on]

// Divides a program's run into phases, and bounds what better hardware could save.
data Chapters {
  min_phase: PhaseLength?,        // the shortest change that can be a phase (default: 10 samples)
  factors: List<savings.Factor>,  // bound N times the cores or disk speed (default: 2 and 4)
  command: Subcommand,
} where factors.is_empty() or command is not :estimate(_, _), "estimate doesn't take --factor"

type Subcommand =
  // start a program, record it, and report on standard error
  | run(program: Text, arguments: cli.Rest, Sampling)
  // record a running process until it ends, or until Ctrl-C
  | attach(pid: attach.Pid, Sampling)
  // report on a recording or a part of it, even one that's still being made
  | report(recording: cli.File, Window)
  // estimate a recorded run on other machines, given by --machine and not by --factor
  | estimate(recording: cli.File, Comparison)

data Sampling {
  out: cli.File,            // where to save the recording, which has to be a new file
  interval: Interval = 1s,  // the time between samples
}

data Comparison {
  // one or more of cores, disk and memory, as in cores=16,disk=2.5,memory=32GB
  machines: List<Text>,
} where machines.size > 0, "--machine is needed"

type Interval = Duration where 50ms <= it <= 24h, "has to be from 50ms to 24h"
type PhaseLength = Duration where 1ms <= it <= 8760h, "has to be from 1ms to a year"

Chapters is cli.Cli {
  min_phase as "--min-phase DURATION", factors as "--factor N", command as "COMMAND"
}

Sampling is cli.Cli { out as "-o --out FILE", interval as "--interval DURATION" }
Comparison is cli.Cli { machines as "--machine MACHINE" }

const default_phase_samples = 10
const default_factors: List<savings.Factor> = [2, 4]

fn Chapters.min_phase_for(self, saved: Recording) -> MinPhase {
  asked = @min_phase.map(length => length.round_up(1ms).ms())
  asked else (saved.header.interval_ms * default_phase_samples)
}

// The default is ten of the recording's own intervals. What's asked for is never shortened.
spec fn is_minimum_due(minimum: Int, asked: PhaseLength?, saved: Recording) -> Bool {
  length = asked else return minimum == 10 * saved.header.interval_ms
  (minimum - 1) * 1000 < length.micros() <= minimum * 1000
}

fn Chapters.report_on(self, saved: Recording, window: Window = Window {}) -> Text {
  claim before report.write(_, limits, minimum, _) {
    limits == window and is_minimum_due(minimum, @min_phase, saved)
  }

  factors = if @factors.is_empty() { default_factors } else { @factors }
  report.write(saved, window, @min_phase_for(saved), factors)
}

fn complain(exit_code: u8, message: Str) -> u8 {
  io.report(exit_code, "chapters: {system.unquoted_line(message)}")
}

fn refuse_recording(file: cli.File, damage: recording.Damaged) -> u8 {
  complain(1, "{file.text()}: line {damage.line_number}: {damage.problem}")
}

fn refuse_machine(name: Str, problem: machines.Problem) -> u8 {
  complain(2, "--machine \"{name}\": {problem.message}")
}

fn Chapters.report_file(self, file: cli.File, window: Window) -> u8 {
  saved = recording.parse(io.read(file.path())) catch recording.Damaged(e) {
    return refuse_recording(file, e)
  }

  io.with_stdout(add => add(@report_on(saved, window)))
  0
}

fn Chapters.estimate_file(self, file: cli.File, names: [Text]) -> u8 {
  // The minimum is the report's, and each machine is compared with this recording's own cores.
  claim before estimate.write(recorded, minimum, given) {
    is_minimum_due(minimum, @min_phase, recorded)
      and given.size == names.size
      and every each in given {
        speedup.is_speedup_of(each.speedup, each.machine, recorded.cores())
      }
  }

  var offered = List<Machine>()
  for name in names {
    offered.push(machines.parse(name) catch e { return refuse_machine(name, e) })
  }

  saved = recording.parse(io.read(file.path())) catch recording.Damaged(e) {
    return refuse_recording(file, e)
  }

  cores = saved.cores()
  var candidates = List<Candidate>()
  for machine in offered {
    faster = Speedup(machine, cores) catch e { return refuse_machine(machine.name, e) }
    candidates.push(Candidate { machine, speedup: faster })
  }

  io.with_stdout(add => add(estimate.write(saved, @min_phase_for(saved), candidates)))
  0
}

fn Chapters.attach_to(self, pid: attach.Pid, sampling: Sampling) -> u8 {
  var exit_code: u8 = 0
  interval_ms = sampling.interval.ms()
  outcome = watch.attach_and_record(pid, sampling.out.path(), interval_ms, saved => {
    io.with_stdout(add => add(@report_on(saved))) catch e { exit_code = complain(1, e.unquoted()) }
  }) catch attach.Refusal(e) {
    return complain(1, "process {pid}: {e.message}")
  }

  if outcome.recorder.has_failed_to_save { 1 } else { exit_code }
}

// This reports on standard error, since standard output is the program's.
fn Chapters.run_program(self, program: Str, arguments: [Text], sampling: Sampling) -> u8 {
  interval_ms = sampling.interval.ms()
  outcome = watch.start_and_record(program, arguments, sampling.out.path(), interval_ms, saved => {
    io.print_error("\n" + @report_on(saved).trim_end())
  }) catch e {
    return match e {
      launch.StartFailure(:not_runnable) => complain(126, "{program}: it can't be run")
      launch.StartFailure(:failed(reason)) =>
        complain(if reason == :missing { 127 } else { 126 }, "{program}: {reason}")
      io.Error(failure) => complain(1, failure.unquoted())
    }
  }

  if outcome.stopped_by is some(signal) { return signal.exit_code() }
  match outcome.recorder.recording.ending {
    some(:exited(0)) => if outcome.recorder.has_failed_to_save { 1 } else { 0 }
    some(:exited(code)) => u8(code)
    some(:killed(number)) => {
      // A shell only leaves its loop or script after Ctrl-C if the command died of it.
      if unix.SignalKind.of_number(number) == :int { Signals.exit_with_signal(:int) }
      u8(128 + number)
    }
    else => panic("a child that wasn't left running has a status")
  }
}

fn Chapters.carry_out(self) -> u8 {
  match @command {
    :run(program, arguments, sampling) => @run_program(program, arguments.texts(), sampling)
    :attach(pid, sampling) => @attach_to(pid, sampling)
    :report(file, window) => @report_file(file, window)
    :estimate(file, comparison) => @estimate_file(file, comparison.machines)
  }
}

fn main() -> u8 {
  chapters = cli.read<Chapters>("chapters") catch e { return cli.report(e) }
  chapters.carry_out() catch e { complain(1, e.unquoted()) }
}
