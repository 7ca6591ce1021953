// Finds the processes that make up a program, and reads them all at one moment.
import tasks
import unix
import ./procfs { Reading, Stat }

// The process that the command line names, whose descendants are the rest of the program.
pub data Subject {
  pid: Int,
  started_ms: Int,                   // since the machine booted
  is_seen_from_start: Bool = false,  // this tool started it
  adopter: Int? = none,              // this tool's own pid, if it adopts the program's orphans
  strangers: Strangers? = none,
}

// The run's own clock.
pub fn Subject.age_ms(self) -> Int { procfs.since_boot_ms() - @started_ms }

// Whether it's the process itself, or one of its orphans. No orphan is taken for the program's
// unless the strangers are known.
pub fn Subject.includes(self, stat: Stat) -> Bool {
  stat.pid == @pid
    or (stat.parent == @adopter and @strangers is some(known) and not known.has(stat))
}

// Keeps the strangers that are still there, and adds any that they've started since.
pub fn Subject.update_strangers(edit self, stats: [Stat]) {
  known = @strangers else return
  @strangers = Strangers.of(with_descendants(stats, stat => known.has(stat)))
}

// The processes below this tool that the program didn't start. A shell that execs the tool hands
// its children over to it, and their orphans come to it just as the program's do.
pub type Strangers { by_pid: Map<Int, Stat> }

// Call this before the program starts, when nothing that's running is its own.
pub fn Strangers.find() -> Strangers? {
  stats = procfs.every_stat() catch e {
    Log.line("chapters: the program's orphans may be missed: {e}")
    return none
  }

  tool = Process.pid()
  Strangers.of(with_descendants(stats, stat => stat.parent == tool))
}

fn Strangers.of(stats: [Stat]) -> Strangers {
  Strangers { by_pid: Map.of(stats, stat => (stat.pid, stat)) }
}

fn Strangers.has(self, stat: Stat) -> Bool {
  @by_pid.get(stat.pid) is some(known) and known.is_same_process(stat)
}

// Reads the processes that `is_member` picks from `stats`, and all of their descendants.
pub fn read(stats: [Stat], is_member: fn(Stat) -> Bool) -> List<Reading> {
  var members = with_descendants(stats, is_member)

  // A child that's reaped partway through would be counted both by itself and in its parent, or in
  // neither. So read again without it, until everyone who was read is still there afterward.
  loop {
    readings = members.filter_map(member => procfs.reading_of(member.pid))
    remaining = members.filter(member => is_still_there(member))
    if remaining.size == members.size { return readings }
    members = remaining
  }
}

fn with_descendants(stats: [Stat], is_member: fn(Stat) -> Bool) -> List<Stat> {
  var members = List<Stat>(), others_by_parent = Map<Int, List<Stat>>()
  for stat in stats {
    if is_member(stat) {
      members.push(stat)
    } else {
      others_by_parent.get_or_insert(stat.parent, []).push(stat)
    }
  }

  var next = 0
  while next < members.size {
    members.append(others_by_parent.swap_remove(members[next].pid) else [])
    next += 1
  }

  members
}

fn is_still_there(member: Stat) -> Bool {
  loop {
    now = procfs.stat_of(member.pid) else return false
    if now.state != :is_being_reaped { return now.is_same_process(member) }
    _ = tasks.sleep(1ms)
  }
}
