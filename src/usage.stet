// What a program used between two samples, and which activity that amounts to.
import json { Json }

// A time since the run began, or a length of time, in milliseconds. The limit is over 30 years.
pub type Millis = Int where 0 <= it <= 1_000_000_000_000

pub type Cores = Int where it >= 1

// Each field adds up all of the program's processes and threads.
pub data Usage {
  cpu_ms: Millis,     // time on a processor
  queued_ms: Millis,  // time ready to run, and waiting for a processor
  read_bytes: Size,
  written_bytes: Size,
  memory_bytes: Size,  // resident at the second sample
  blocked_threads: Size,  // in uninterruptible sleep at the second sample, as when a disk is busy
  has_hidden_traffic: Bool,  // Linux refused to show some process's storage traffic
  // How many were allowed to the threads that worked, taken together. Older recordings have none.
  allowed_cores: Cores? = none,
}

pub Usage is Json

pub const idle = Usage {
  cpu_ms: 0,
  queued_ms: 0,
  read_bytes: 0,
  written_bytes: 0,
  memory_bytes: 0,
  blocked_threads: 0,
  has_hidden_traffic: false,
}

pub table Activity | label: Str             | letter: Str {
  reading          | "reading"              | "R"
  single_threaded  | "single-threaded work" | "S"
  parallel         | "parallel work"        | "P"
  writing          | "writing"              | "W"
  waiting          | "unexplained waiting"  | "."
}

// Storage traffic in bytes per millisecond, which is also kB/s.
const light_traffic = 100
const heavy_traffic = 20_000
const flush_read_limit = 1000  // A file system reads a little of its own while it flushes.

// A thread that's waiting for a processor counts as active, so that eight threads on one core are
// still parallel work.
pub fn Usage.active_ms(self) -> Int { @cpu_ms + @queued_ms }

pub type Measure = busy_cores | active_threads | memory | read_rate | write_rate

// The level over `length`, in cores, threads, bytes or bytes per second.
pub fn Usage.level(self, measure: Measure, length: Millis) -> F64 {
  match measure {
    :busy_cores => F64(@cpu_ms) / F64(length)
    :active_threads => F64(@active_ms()) / F64(length)
    :memory => F64(@memory_bytes)
    :read_rate => F64(@read_bytes) * 1000.0 / F64(length)
    :write_rate => F64(@written_bytes) * 1000.0 / F64(length)
  }
}

fn Usage.traffic(self) -> Int { @read_bytes + @written_bytes }

// Whether this many tenths of a thread were active, on average.
fn Usage.has_active_tenths(self, tenths: u8, length: Millis) -> Bool {
  @active_ms() * 10 >= length * tenths
}

// The counters may cover up to `longest_ms`, which is more than `length`. If that's all that makes
// this look like parallel work, it's cut down to one thread's worth.
pub fn Usage.without_false_parallelism(self, length: Millis, longest_ms: Int) -> Usage {
  require length > 0

  // Extra cores get no credit for what one thread could have done.
  claim if @cpu_ms + @queued_ms <= longest_ms { activity_due(result, length, none) != :parallel }

  // Nothing else is lost, and a thread that was busy still is.
  claim if @cpu_ms + @queued_ms > longest_ms or activity_due(self, length, none) != :parallel {
    result == self
  } else {
    result == Usage { ..self, cpu_ms: result.cpu_ms, queued_ms: result.queued_ms }
      and result.cpu_ms + result.queued_ms == length
      and result.cpu_ms <= @cpu_ms
      and result.queued_ms <= @queued_ms
  }

  if @active_ms() > longest_ms or @activity(length, none) != :parallel { return self }
  cpu_ms = min(@cpu_ms, length)
  Usage { ..self, cpu_ms, queued_ms: length - cpu_ms }
}

// The activity of a sample outside a flush. `previous` is the one just before, if that was sampled.
pub fn Usage.activity(self, length: Millis, previous: Activity?) -> Activity {
  claim result == activity_due(self, length, previous)

  // It takes clearly more than one thread's time to be parallel work.
  claim (result == :parallel) == (2 * (@cpu_ms + @queued_ms) >= 3 * length)

  // No label sends an engineer after a cause that left no trace, or hides a busy thread.
  claim if result == :reading {
    @read_bytes > 0 or (@blocked_threads > 0 and previous == :reading)
  }

  claim if result == :writing {
    @written_bytes > 0 or (@blocked_threads > 0 and previous == :writing)
  }

  claim if result == :waiting { @cpu_ms < length }

  if @has_active_tenths(15, length) { return :parallel }

  transfer: Activity = if @read_bytes >= @written_bytes { :reading } else { :writing }
  if @traffic() >= heavy_traffic * length { return transfer }
  if @has_active_tenths(5, length) { return :single_threaded }
  if @traffic() >= light_traffic * length { return transfer }
  if @blocked_threads == 0 { return :waiting }
  if @traffic() > 0 { return transfer }

  // Linux counts bytes when they're handed over, so a long fsync shows no traffic of its own.
  match previous {
    some(:reading) => :reading
    some(:writing) => :writing
    else => :waiting
  }
}

// The six rules in NOTES.md, with numbers of its own that a slip in the code's can't change.
pub spec fn activity_due(used: Usage, ms: Int, previous: Activity?) -> Activity {
  active_ms = used.cpu_ms + used.queued_ms
  bytes = used.read_bytes + used.written_bytes
  is_blocked = used.blocked_threads > 0
  transfer: Activity = if used.written_bytes > used.read_bytes { :writing } else { :reading }

  if 2 * active_ms >= 3 * ms { return :parallel }
  if bytes * 1000 >= 20_000_000 * ms { return transfer }
  if 2 * active_ms >= ms { return :single_threaded }
  if bytes * 1000 >= 100_000 * ms or (is_blocked and bytes > 0) { return transfer }
  if is_blocked and previous is some(before) and before is :reading | :writing { return before }
  :waiting
}

// Whether a flush can follow this sample, whatever its activity.
pub fn Usage.is_heavy_write(self, length: Millis) -> Bool {
  claim result == writes_enough_to_flush(self, length)

  @written_bytes >= heavy_traffic * length and @written_bytes > @read_bytes
}

// Whether a flush goes on through this sample.
pub fn Usage.continues_flush(self, length: Millis) -> Bool {
  claim result == looks_like_flush(self, length)

  @blocked_threads > 0
    and not @has_active_tenths(5, length)
    and @read_bytes < flush_read_limit * length
}

// The two halves of the rule for a flush in NOTES.md, again with numbers of their own.
pub spec fn writes_enough_to_flush(used: Usage, ms: Int) -> Bool {
  used.written_bytes * 1000 >= 20_000_000 * ms and used.written_bytes > used.read_bytes
}

pub spec fn looks_like_flush(used: Usage, ms: Int) -> Bool {
  used.blocked_threads > 0
    and 2 * (used.cpu_ms + used.queued_ms) < ms
    and used.read_bytes * 1000 < 1_000_000 * ms
}

// Whether a sample can have this activity, after some run of samples before it.
pub spec fn is_possible(activity: Activity, used: Usage, ms: Int) -> Bool {
  activity == activity_due(used, ms, activity)
    or (activity == :writing and looks_like_flush(used, ms))
}

// Whether there's any sign that storage held the program up. A thread that parses its input flat
// out is reading, but the disk is keeping up with it.
pub fn Usage.waited_for_storage(self, length: Millis, activity: Activity) -> Bool {
  proved require is_possible(activity, self, length)
  claim result == shows_storage_wait(self, length, activity)

  match activity {
    :reading | :writing => @blocked_threads > 0 or not @has_active_tenths(9, length)
    :single_threaded | :parallel => @blocked_threads > 0 and @traffic() > 0
    :waiting => false
  }
}

// The rule in NOTES.md.
pub spec fn shows_storage_wait(used: Usage, ms: Int, activity: Activity) -> Bool {
  is_transfer = activity is :reading | :writing
  has_traffic = used.read_bytes > 0 or used.written_bytes > 0
  (is_transfer and 10 * (used.cpu_ms + used.queued_ms) < 9 * ms)
    or (used.blocked_threads > 0 and (is_transfer or has_traffic))
}
