// Starts a program as a shell would, for `run`, and reaps it and its orphans.
import exec
import system
import unix
import ./family { Strangers, Subject }
import ./procfs
import ./recording { Ending }

pub type StartFailure = not_runnable | failed(system.FsError)

pub fn start(program: Str, arguments: [Text]) -> (exec.ChildId, Subject) {
  // Adopting orphans keeps a worker in sight after the launcher that started it has gone.
  adopter = if Exec.adopt_orphans() is :done { some(Process.pid()) } else { none }
  strangers = Strangers.find()
  started_ms = procfs.since_boot_ms()
  child = start_detached(program, arguments)
  (
    child,
    Subject { pid: Exec.pid(child), started_ms, is_seen_from_start: true, adopter, strangers },
  )
}

// The child is detached, so that it runs on even if this tool crashes or is killed.
fn start_detached(program: Str, arguments: [Text]) -> exec.ChildId {
  options = exec.Start {
    input: :inherit,
    output: :inherit,
    error: :inherit,
    group: :inherit,
    passes_inherited_fds: true,
  }

  match exec.start_detached(exec.any_program(program, arguments), options) {
    :started(child) => child
    :not_runnable => fail StartFailure.not_runnable
    :failed(reason) => fail StartFailure.failed(reason)
  }
}

// The child stays a zombie until after the last sample, which so has its final counters.
pub fn wait_for_end(child: exec.ChildId) -> Bool { Exec.wait_without_reaping(child) is :exited }

pub fn reap(child: exec.ChildId) -> Ending {
  match exec.wait_for_end(child) {
    :exited(code) => :exited(code)
    :killed(signal) => :killed(signal)
    :gone | :timed_out => panic("the child has ended, and nothing else reaps it")
  }
}

// Reaps the adopted orphans that have ended, each after a last look at its pid. Any that are missed
// stay zombies, and are listed the next time.
pub fn reap_orphans(look_at: fn(Int)) {
  :ok(pids) = Exec.unreaped() else return
  for pid in pids {
    :ok(orphan) = Exec.take_adopted(pid) else continue
    look_at(pid)
    _ = exec.wait_for_end(orphan)
  }
}
