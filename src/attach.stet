// Finds a process that's already running, for `attach`.
import tasks
import ./family { Subject }
import ./procfs

pub type Pid = Int where it > 0

pub table Refusal | message: Str {
  not_running     | "no such process is running"
  not_allowed     | "Linux won't show its storage traffic to this user"
}

// `start_time` tells the process from a later one with its pid.
pub type Found { pub readonly name: Text, pub readonly subject: Subject, start_time: Int }

pub fn find(pid: Pid) -> Found {
  // A thread's id has a folder in /proc too, but isn't listed there, so it would never be sampled.
  if not procfs.every_stat().any(stat => stat.pid == pid) { fail Refusal.not_running }

  :ok(process) = Machine.process(pid) else fail Refusal.not_running
  start_time = process.start_time else panic("Linux gives each process's start")
  first = procfs.reading_of(pid) else fail Refusal.not_running
  if first.traffic is none { fail Refusal.not_allowed }

  Found {
    name: process.name,
    subject: Subject { pid, started_ms: first.stat.started_ms },
    start_time,
  }
}

pub fn Found.started(self) -> Moment { Clock.now() - Duration.from_ms(@subject.age_ms()) }

pub fn Found.wait_for_end(self) -> Bool {
  if ProcessControl.wait_for_exit(@subject.pid, @start_time) is :exited { return true }

  // If the wait failed, try it again after the next sample, and not at once.
  _ = tasks.sleep(forever)
  false
}
