// When a terminal's own command ends, Linux hangs up on what's still running there, which kills it.
// Where this tool's end would do that to the program, it has to stay until the program has ended.
import unix { SignalKind }
import ./procfs

// Whether this tool is its terminal's own command, or a part of one, as under `sh -c` or in a
// script. An interactive shell outlasts its commands, and gives each a process group of its own.
pub fn threatens_children() -> Bool {
  procfs.terminal_leader_of(Process.pid()) == Process.identity().process_group
}

// Whether this tool itself is the own command of that process's terminal.
pub fn threatens(pid: Int) -> Bool { procfs.terminal_leader_of(pid) == Process.pid() }

// The signals that stop the watching. A tool that has to stay can't let any other end it either.
pub fn stop_signals(has_to_stay: Bool) -> List<SignalKind> {
  if not has_to_stay { return [:int, :term, :hup] }
  SignalKind.all.filter(
    kind => kind.can_be_received and kind is not :chld | :cont | :tstp | :urg | :winch
  )
}
