// Counts the cores that are allowed to the threads that worked in a sample, taken together.
import ./procfs { Reading }
import ./usage { Cores }

// `by_thread` has the cores of the threads that were read for the last sample.
pub type Allowance { by_thread: Map<Int, List<Int>> }

pub fn Allowance.new() -> Allowance { Allowance { by_thread: Map() } }

// `working` has the ids of the threads in `readings` that have worked since the last sample, and
// `orphans_cores` the cores of the orphans that did. None if no thread is known to have worked.
pub fn Allowance.advance(
  edit self,
  readings: [Reading],
  working: [Int],
  orphans_cores: Set<Int>,
) -> Cores? {
  var allowed = copy orphans_cores

  // A thread has to run in order to end, so those that have gone worked too.
  present = Set.of(readings.flat_map(reading => reading.threads.map(thread => thread.id)))
  for id, cores in replace(edit @by_thread, Map()) {
    if not present.has(id) { allowed.extend(cores) }
  }

  // A thread may be allowed cores that are offline, or that the machine only has room for.
  online = procfs.online_cores() else return none
  for id in working {
    cores = procfs.cores_of(id) else continue
    allowed.extend(cores)
    @by_thread[id] = cores

    // The rest can add nothing, and reading hundreds of them on a busy machine would leave gaps.
    if allowed.has_all(online) { break }
  }

  Cores.of(allowed.intersection(online).size)
}
