// Takes the samples of a process and its descendants.
import io
import ./allowance { Allowance }
import ./family { Subject }
import ./meter { Meter }
import ./orphans { Orphans }
import ./procfs { Reading, Stat }
import ./recording { IntervalMillis, Sample }
import ./usage { Millis, Usage }

// Samples that are further apart than this many intervals have a gap between them.
const gap_intervals = 3

// Where no thread's clock shows the work, user time and system time are rounded down to a tick
// each, and a later sample gets the rest.
const rounding_ms = 2 * procfs.tick_ms

pub type Sampler {
  subject: Subject,
  interval_ms: IntervalMillis,
  meter: Meter,
  allowance: Allowance,
  orphans: Orphans = Orphans {},
  pending: Pending,
  has_warned: Bool = false,
}

pub fn Sampler.new(take subject: Subject, interval_ms: IntervalMillis) -> Sampler {
  // A new process's counters are all zero, which is as good as a reading.
  baseline_ms = if subject.is_seen_from_start { some(0) } else { none }
  pending = Pending { start_ms: 0, baseline_ms }
  Sampler { subject, interval_ms, meter: Meter(), allowance: Allowance(), pending }
}

// The sample that ends now, or none if no time has passed since the last.
pub fn Sampler.sample(edit self) -> Sample? {
  snapshot = @take_snapshot()
  length = snapshot.ended_ms - @pending.start_ms
  if length <= 0 { return none }

  used = @measure(snapshot, length)
  next = Pending { start_ms: snapshot.ended_ms, baseline_ms: used.map(_ => snapshot.began_ms) }
  finished = replace(edit @pending, next)
  Sample { at_ms: snapshot.ended_ms, usage: finished.trusted(used, length, @interval_ms) }
}

// All of the program's processes, as they were read between two times since its start. There are
// none if the reading failed.
data Snapshot {
  began_ms: Int,
  ended_ms: Int,
  readings: List<Reading>,
  // The threads that have worked since the meter's last reading. They're noted here, since the
  // meter can't tell any more once it has moved on to these readings.
  working_threads: List<Int>,
}

// Nothing but the counters is read between the two times, which have to be close to them.
fn Sampler.take_snapshot(edit self) -> Snapshot {
  began_ms = @subject.age_ms()
  readings = @read_family() catch e {
    @leave_gap(e)
    []
  }

  ended_ms = @subject.age_ms()
  Snapshot { began_ms, ended_ms, working_threads: @meter.working_threads(readings), readings }
}

fn Sampler.read_family(edit self) -> List<Reading> {
  stats = procfs.every_stat()
  @subject.update_strangers(stats)
  family.read(stats, stat => @is_member(stat))
}

fn Sampler.is_member(self, stat: Stat) -> Bool { @subject.includes(stat) or @meter.knows(stat) }

// What the counters have gained since the meter's last reading. It's none if the named process
// wasn't there, or they make no sense.
fn Sampler.measure(edit self, snapshot: Snapshot, length: Int) -> Usage? {
  Snapshot { readings, working_threads, .. } = snapshot
  reaped = replace(edit @orphans, Orphans {})
  allowed_cores = @allowance.advance(readings, working_threads, reaped.cores) catch e {
    @leave_gap(e)
    none
  }

  if not readings.any(reading => reading.stat.pid == @subject.pid) {
    // The meter stays at its last reading, so it still needs the orphans' work.
    @orphans = Orphans { ..reaped, cores: Set() }
    return none
  }

  used = @meter.advance(readings, length, reaped) catch meter.ImpossibleCounters(_) { return none }
  Usage { ..used, allowed_cores }
}

// What's known so far of the next sample.
data Pending {
  start_ms: Int,
  // When the reading that it's measured from began. Without one there's nothing to compare with.
  baseline_ms: Int?,
  has_failed_to_read: Bool = false,
}

// What was measured, less any error from the timing of the readings, or none if this is a gap.
fn Pending.trusted(self, used: Usage?, length: Millis, interval_ms: IntervalMillis) -> Usage? {
  // This spans both readings, since a stall in either puts its counters at an unknown time.
  covered_ms = @start_ms + length - (try @baseline_ms)
  if @has_failed_to_read or covered_ms > gap_intervals * interval_ms { return none }
  (try used).without_false_parallelism(length, covered_ms + rounding_ms)
}

// Keeps the work of an orphan that's about to be reaped, for the next sample.
pub fn Sampler.count_orphan(edit self, pid: Int) {
  @read_orphan(pid) catch e { @leave_gap(e) }
}

fn Sampler.read_orphan(edit self, pid: Int) {
  last = procfs.reading_of(pid) else return
  if not @is_member(last.stat) { return }
  cores =
    @meter.working_threads([last]).filter_map(id => procfs.cores_of(id)).flat_map(each => each)
  @orphans.add(last, cores, @meter)
}

fn Sampler.leave_gap(edit self, failure: io.Error) {
  if not @has_warned { Log.line("chapters: there will be a gap: {failure}") }
  @has_warned = true
  @pending.has_failed_to_read = true
}
