// Finds the processes that make up a program, and reads them all at one moment.
import tasks
import ./procfs { Reading, Stat }

// Reads the processes that `is_member` picks, and all of their descendants.
pub fn read(is_member: fn(Stat) -> Bool) -> List<Reading> {
  var members = with_descendants(procfs.every_stat(), is_member)

  // A child that's reaped partway through would be counted both by itself and in its parent, or in
  // neither. So read again without it, until everyone who was read is still there afterward.
  loop {
    readings = members.filter_map(member => procfs.reading_of(member.pid))
    remaining = members.filter(member => is_still_there(member))
    if remaining.size == members.size { return readings }
    members = remaining
  }
}

fn with_descendants(stats: [Stat], is_member: fn(Stat) -> Bool) -> List<Stat> {
  var members = List<Stat>(), others_by_parent = Map<Int, List<Stat>>()
  for stat in stats {
    if is_member(stat) {
      members.push(stat)
    } else {
      others_by_parent.get_or_insert(stat.parent, []).push(stat)
    }
  }

  var next = 0
  while next < members.size {
    members.append(others_by_parent.swap_remove(members[next].pid) else [])
    next += 1
  }

  members
}

fn is_still_there(member: Stat) -> Bool {
  loop {
    now = procfs.stat_of(member.pid) else return false
    if now.state != :is_being_reaped { return now.is_same_process(member) }
    _ = tasks.sleep(1ms)
  }
}
