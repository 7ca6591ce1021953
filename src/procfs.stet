// Reads one process's counters from /proc. The formats are described in proc(5).
import io
import unix

// USER_HZ is 100 on the processors that this builds for, however the kernel was configured.
pub const tick_ms = 10

// Linux keeps each processor time in 64 bits of nanoseconds.
type Ticks = Int where 0 <= it <= 1_844_674_407_370

// `has_ended` is a zombie, whose counters are final. While it `is_being_reaped`, they're on their
// way to its parent's.
pub type State = live | blocked | has_ended | is_being_reaped

pub data Effort { cpu_ms: Int, page_faults: Int }

pub fn Effort.plus(self, other: Effort) -> Effort {
  Effort { cpu_ms: @cpu_ms + other.cpu_ms, page_faults: @page_faults + other.page_faults }
}

// None if `other` is more than this, in either count.
pub fn Effort.without(self, other: Effort) -> Effort? {
  Effort {
    cpu_ms: try Size.of(@cpu_ms - other.cpu_ms),
    page_faults: try Size.of(@page_faults - other.page_faults),
  }
}

// When a process reaps a child, Linux adds the child's totals to its own.
pub data Stat {
  pid: Int,
  started_ms: Int,  // since the machine booted
  parent: Int,
  state: State,
  total: Effort,   // with reaped children
  reaped: Effort,  // reaped children alone
}

// A pid may be used again, but not with the same start.
pub fn Stat.is_same_process(self, other: Stat) -> Bool {
  @pid == other.pid and @started_ms == other.started_ms
}

// Bytes to and from storage, with reaped children. Pipes and reads from the cache don't count.
pub data Traffic { read: Int, written: Int }

pub data Thread { id: Int, is_blocked: Bool, running_ns: Int, queued_ns: Int }

// `traffic` is none if Linux won't show it.
pub data Reading { stat: Stat, traffic: Traffic?, memory_bytes: Int, threads: List<Thread> }

// The clock that a process's start is on. Unlike the monotonic clock, it counts the time that the
// machine is suspended, which is a gap.
pub fn since_boot_ms() -> Int { Process.read_clock(:since_boot) / 1_000_000 }

pub fn every_stat() -> List<Stat> { numbers_in("/proc").filter_map(pid => stat_of(pid)) }

// None if there's no such process, or this user can't see it.
pub fn stat_of(pid: Int) -> Stat? { read_with("/proc/{pid}/stat", parse_stat) }

// The process that leads this one's session, if that has a terminal.
pub fn terminal_leader_of(pid: Int) -> Int? {
  (session, terminal) = try read_with("/proc/{pid}/stat", parse_session)
  if terminal == 0 { none } else { session }
}

pub fn reading_of(pid: Int) -> Reading? {
  stat = try stat_of(pid)
  ids = numbers_in("/proc/{pid}/task")
  threads = ids.filter_map(id => thread_of(pid, id))

  // The main thread may end before the others. Its folder then shows no memory, and hides the
  // traffic from all but root. Each running thread has an unlisted folder with the whole process's.
  for id in ids {
    traffic = traffic_of(id)
    memory_bytes = read_with("/proc/{id}/status", parse_memory) else continue
    if memory_bytes > 0 { return Reading { stat, traffic, memory_bytes, threads } }
  }

  Reading { stat, traffic: traffic_of(pid), memory_bytes: 0, threads }
}

// The numbers of the cores that a thread may run on.
pub fn cores_of(id: Int) -> List<Int>? { read_with("/proc/{id}/status", parse_allowed_cores) }

pub fn online_cores() -> Set<Int>? { read_with("/proc/stat", parse_online_cores) }

fn traffic_of(id: Int) -> Traffic? { read_with("/proc/{id}/io", parse_traffic) }

fn thread_of(pid: Int, id: Int) -> Thread? {
  stat = try read_with("/proc/{pid}/task/{id}/stat", parse_stat)

  // A kernel may be built without this file. Only the time on a processor then counts as active.
  (running_ns, queued_ns) =
    read_with("/proc/{pid}/task/{id}/schedstat", parse_schedstat) else (0, 0)
  Thread { id, is_blocked: stat.state == :blocked, running_ns, queued_ns }
}

fn numbers_in(folder: Path) -> List<Int> {
  names = io.list_names(folder) catch e {
    if is_out_of_sight(folder, e) { return [] }
    fail e
  }

  names.filter_map(name => name.to_int())
}

fn read_with<T: Owned>(file: Path, parse: fn([u8]) -> T?) -> T? {
  contents = io.read(file) catch e {
    if is_out_of_sight(file, e) { return none }
    fail e
  }

  parsed = parse(contents) else fail io.error(file, :unsupported)
  parsed
}

// A process that goes while its file is open gives ESRCH, which has no reason of its own.
fn is_out_of_sight(path: Path, failure: io.Error) -> Bool {
  failure.reason is :missing | :denied or not io.exists(path)
}

fn parse_stat(line: [u8]) -> Stat? {
  fields = try fields_after_name(line)
  own = try effort(fields, faults: 10, user: 14, system: 15)
  reaped = try effort(fields, faults: 11, user: 16, system: 17)

  Stat {
    pid: try line.cut(' ').0.to_int(),
    started_ms: (try field(fields, 22)) * tick_ms,
    parent: try field(fields, 4),
    state: state_of(fields[0][0], has_other_threads: (try field(fields, 20)) > 1),
    total: own.plus(reaped),
    reaped,
  }
}

fn parse_session(line: [u8]) -> (Int, Int)? {
  [_, _, _, session, terminal, ..] = try fields_after_name(line) else return none
  (try session.to_int(), try terminal.to_int())
}

// The second field is a name in parentheses, which may hold any bytes.
fn fields_after_name(line: [u8]) -> List<[u8]>? {
  (_, after_name) = line.cut_last(')')
  (try after_name).words().list()
}

fn effort(fields: [[u8]], faults: Int, user: Int, system: Int) -> Effort? {
  ticks = (try Ticks.of(try field(fields, user))) + (try Ticks.of(try field(fields, system)))
  Effort { cpu_ms: ticks * tick_ms, page_faults: try field(fields, faults) }
}

// The field that proc(5) gives this number.
fn field(after_name: [[u8]], number: Int) -> Size? {
  Size.of(try after_name.get(number - 3)?.to_int())
}

// The letter is the main thread's alone.
table state_of(letter: u8, has_other_threads: Bool) -> State {
  'D' | _     => :blocked
  'Z' | false => :has_ended
  'X' | _     => :is_being_reaped
  _   | _     => :live
}

fn parse_traffic(contents: [u8]) -> Traffic? {
  Traffic {
    read: try number_after(contents, "\nread_bytes:"),
    written: try number_after(contents, "\nwrite_bytes:"),
  }
}

fn parse_memory(status: [u8]) -> Int? {
  if not status.contains("\nVmRSS:") { return 0 }  // It has exited, and freed its memory.
  kibibytes = try number_after(status, "\nVmRSS:")
  Size.of(try kibibytes.checked_mul(1024))
}

// A list such as 0-3,8.
fn parse_allowed_cores(status: [u8]) -> List<Int>? {
  var cores = List<Int>()
  (_, some(rest)) = status.cut_bytes("\nCpus_allowed_list:") else return cores
  for range in rest.cut('\n').0.trim().split(',') {
    (first, last) = range.cut('-')
    for core in (try core_number(first))..=(try core_number(last else first)) { cores.push(core) }
  }

  cores
}

// Each has a line that begins with a word such as cpu3.
fn parse_online_cores(stat: [u8]) -> Set<Int>? {
  Set.of(stat.split('\n').filter_map(line => core_number(try line.cut(' ').0.strip_prefix("cpu"))))
}

// Linux has room for 8192 at most.
fn core_number(digits: [u8]) -> Int? { Int(try u16.of(try digits.parse_digits(10))) }

fn parse_schedstat(line: [u8]) -> (Int, Int)? {
  [running, queued, ..] = line.words().list() else return none
  (try running.parse_digits(10), try queued.parse_digits(10))
}

fn number_after(contents: [u8], name: Str) -> Size? {
  (_, rest) = contents.cut_bytes(name)
  Size.of(try (try rest).words().first()?.to_int())
}
