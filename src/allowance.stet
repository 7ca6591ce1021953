// Counts the cores that are allowed to the threads that worked in a sample, taken together.
import ./meter { Meter }
import ./procfs { Reading }
import ./usage { Cores }

pub type Allowance {
  // The cores of the threads that were read for the last sample.
  by_thread: Map<Int, List<Int>>,
  // Those of the orphans that have been reaped since.
  of_orphans: Set<Int>,
}

pub fn Allowance.new() -> Allowance { Allowance { by_thread: Map(), of_orphans: Set() } }

// Call this and `advance` before the meter has the same readings.
pub fn Allowance.add_orphan(edit self, last: Reading, meter: Meter) {
  for thread in last.threads {
    if meter.has_worked(thread) { @of_orphans.extend(procfs.cores_of(thread.id) else continue) }
  }
}

// None if no thread is known to have worked.
pub fn Allowance.advance(edit self, readings: [Reading], meter: Meter) -> Cores? {
  threads = readings.flat_map(reading => reading.threads)
  var allowed = replace(edit @of_orphans, Set())

  // A thread has to run in order to end, so those that have gone worked too.
  present = Set.of(threads.map(thread => thread.id))
  for id, cores in replace(edit @by_thread, Map()) {
    if not present.has(id) { allowed.extend(cores) }
  }

  // A thread may be allowed cores that are offline, or that the machine only has room for.
  online = procfs.online_cores() else return none
  for thread in threads {
    if not meter.has_worked(thread) { continue }
    cores = procfs.cores_of(thread.id) else continue
    allowed.extend(cores)
    @by_thread[thread.id] = cores

    // The rest can add nothing, and reading hundreds of them on a busy machine would leave gaps.
    if allowed.has_all(online) { break }
  }

  Cores.of(allowed.intersection(online).size)
}
