import ./procfs { Traffic }

// A model of Linux's accounts. The first process is the root, and stays.
data Kernel {
  processes: List<Reading>,
  forks: Int = 0,
  // These three are since the last sample.
  work: Int = 0,
  fetched: Int = 0,
  reaped_by_tool: Orphans = Orphans {},
}

fn newborn(pid: Int, parent: Int, started_ms: Int = 0) -> Reading {
  total = Effort { cpu_ms: 0, page_faults: 5 }
  reaped = Effort { cpu_ms: 0, page_faults: 0 }
  stat = Stat { pid, started_ms, parent, state: :live, total, reaped }
  Reading { stat, traffic: Traffic { read: 0, written: 0 }, memory_bytes: 100, threads: [] }
}

fn charge(edit process: Reading, cpu_ms: Int) {
  process.stat.total.cpu_ms += cpu_ms
  transfer(edit process, Traffic { read: cpu_ms * 2, written: cpu_ms * 3 })
}

fn transfer(edit process: Reading, more: Traffic) {
  edit traffic = process.traffic else panic("the model hides no traffic")
  traffic.read += more.read
  traffic.written += more.written
}

fn Kernel.new() -> Kernel { Kernel { processes: [newborn(10, 1)] } }

// Pids are used again as soon as they're free.
fn Kernel.fork(edit self, at: Int) {
  var pid = 11
  while @processes.any(process => process.stat.pid == pid) { pid += 1 }
  @forks += 1
  @processes.push(newborn(pid, @processes[at].stat.pid, @forks))
}

// Reading that takes no processor time.
fn Kernel.fetch(edit self, at: Int, bytes: Int) {
  transfer(edit @processes[at], Traffic { read: bytes, written: 0 })
  @fetched += bytes
}

// The root adopts the orphans.
fn Kernel.end(edit self, at: Int, is_reaped: Bool) {
  if at == 0 { return }
  Reading { stat: gone, traffic, .. } = @processes.remove(at)
  for edit process in @processes {
    if process.stat.parent == gone.pid { process.stat.parent = 10 }
    if is_reaped and process.stat.pid == gone.parent {
      transfer(edit process, traffic else panic("the model hides no traffic"))
      process.stat.total = process.stat.total.plus(gone.total)
      process.stat.reaped = process.stat.reaped.plus(gone.total)
    }
  }
}

fn Kernel.expect_sample(edit self, edit meter: Meter) {
  used = meter.advance(@processes, 1000, replace(edit @reaped_by_tool, Orphans {}))
  expect (used.cpu_ms, used.read_bytes, used.written_bytes)
    == (@work, @work * 2 + @fetched, @work * 3)
  expect used.memory_bytes == @processes.size * 100
  @work = 0
  @fetched = 0
}

// As `end`, but the tool, which is process 1, adopts the orphans and reaps each as it ends.
fn Kernel.end_below_tool(edit self, meter: Meter, at: Int) {
  if at == 0 { return }
  var last = Reading { ..@processes[at], memory_bytes: 0 }
  for edit process in @processes {
    if process.stat.parent == last.stat.pid { process.stat.parent = 1 }
  }

  @end(at, true)
  last.stat.state = :has_ended
  if last.stat.parent == 1 { @reaped_by_tool.add(last, [], meter) }
}

type Event = work(u8) | fetch(u8) | fork(u8) | reap(u8) | vanish(u8) | sample
type Adopter = root | tool

// Expects each sample among the events to be exact, and one more after them.
fn Kernel.play(edit self, events: [Event], adopter: Adopter) {
  var meter = Meter()
  for event in events {
    count = @processes.size
    match event {
      :work(who) => {
        charge(edit @processes[Int(who) % count], 10)
        @work += 10
      }
      :fetch(who) => @fetch(Int(who) % count, 7)
      :fork(who) => @fork(Int(who) % count)
      :reap(who) if adopter == :tool => @end_below_tool(meter, Int(who) % count)
      :reap(who) => @end(Int(who) % count, true)
      // This gets an interval to itself. Linux keeps no trace of what such a process did after its
      // last sample, and if a lookalike is reaped meanwhile, no counter shows which of them it was.
      :vanish(who) => {
        @expect_sample(edit meter)
        @end(Int(who) % count, false)
        @expect_sample(edit meter)
      }
      :sample => @expect_sample(edit meter)
    }
  }

  @expect_sample(edit meter)
}

test "each sample has exactly the work since the last, however processes come and go" (
  events: List<Event>,
) {
  var kernel = Kernel()
  kernel.play(events, :root)
}

// The samples around a :vanish would leave few intervals in which several orphans end.
type EventBelowTool = Event where it is not :vanish(_)

test "each sample has exactly the work since the last, though the tool reaps orphans in between" (
  events: [EventBelowTool; 75],
) {
  var kernel = Kernel()
  for parent in [0, 1, 2, 3, 2, 1] { kernel.fork(parent) }
  kernel.play(events.map(event => event), :tool)
}

test "an orphan isn't taken for the children that its grandparent reaped" {
  var kernel = Kernel(), meter = Meter()
  for parent in [0, 1, 1, 2] { kernel.fork(parent) }
  for (at, cpu_ms) in [(2, 10), (3, 10), (4, 20)] { charge(edit kernel.processes[at], cpu_ms) }
  _ = meter.advance(kernel.processes, 1000)

  for at in [3, 2, 2] { kernel.end(at, true) }
  kernel.expect_sample(edit meter)
}

data Member { parent: u8, work: u8, fetched: u8 }

test "nothing is counted twice when much of a family is reaped at once, in any order" (
  members: [Member; 8],
  ends: [u8; 5],
) {
  var kernel = Kernel(), meter = Meter()
  for at, member in members {
    kernel.fork(at - Int(member.parent) % min(at + 1, 3))
    charge(edit kernel.processes[at + 1], Int(member.work) % 4 * 10)
    kernel.fetch(at + 1, Int(member.fetched))
  }

  _ = meter.advance(kernel.processes, 1000)
  kernel.fetched = 0
  for who in ends {
    kernel.end(kernel.processes.size - 1 - Int(who) % kernel.processes.size, true)
  }

  kernel.expect_sample(edit meter)
}

test "a reaper whose traffic is hidden doesn't have its child's counted again when it shows" {
  var kernel = Kernel(), meter = Meter()
  kernel.fork(0)
  charge(edit kernel.processes[1], 500)
  _ = meter.advance(kernel.processes, 1000)

  kernel.end(1, true)
  expect meter.advance([Reading { ..kernel.processes[0], traffic: none }], 1000).read_bytes == 0
  kernel.expect_sample(edit meter)
}

test "a child that vanishes isn't taken for a smaller or a larger one that's reaped" {
  (vanished_ms, reaped_ms) = each((100, 5000), (5000, 100))
  var kernel = Kernel(), meter = Meter()
  for at, cpu_ms in [vanished_ms, reaped_ms] {
    kernel.fork(0)
    charge(edit kernel.processes[at + 1], cpu_ms)
  }

  _ = meter.advance(kernel.processes, 1000)
  kernel.end(2, true)
  kernel.end(1, false)
  charge(edit kernel.processes[0], 10)
  kernel.work = 10
  kernel.expect_sample(edit meter)
}

test "one child vanishes as its twin is reaped" {
  var kernel = Kernel(), meter = Meter()
  kernel.fork(0)
  kernel.fork(0)
  charge(edit kernel.processes[each(1, 2)], 5000)
  _ = meter.advance(kernel.processes, 1000)

  is_first_reaped = each(true, false)
  kernel.end(2, not is_first_reaped)
  kernel.end(1, is_first_reaped)
  charge(edit kernel.processes[0], 10)
  kernel.work = 10
  kernel.expect_sample(edit meter)
}

fn with_thread(running_ms: Int, queued_ms: Int) -> List<Reading> {
  thread = Thread {
    id: 10,
    is_blocked: false,
    running_ns: running_ms * 1_000_000,
    queued_ns: queued_ms * 1_000_000,
  }

  [Reading { ..newborn(10, 1), threads: [thread] }]
}

test "a thread's wait for a core counts, but never for more than the time that passed" {
  var meter = Meter()
  expect meter.advance(with_thread(300, 600), 1000).queued_ms == 600
  expect meter.advance(with_thread(400, 800), 1000).queued_ms == 200
  expect meter.advance(with_thread(500, 9000), 1000).queued_ms == 900
  expect meter.advance(with_thread(10, 20), 1000).queued_ms == 20
}

test "hidden traffic is flagged, and isn't counted twice when it shows again" {
  var meter = Meter(), process = newborn(10, 1)
  charge(edit process, 10)
  expect meter.advance([process], 1000).read_bytes == 20
  expect meter.advance([Reading { ..process, traffic: none }], 1000).has_hidden_traffic
  expect meter.advance([process], 1000).read_bytes == 0

  process.stat.state = :has_ended
  expect not meter.advance([Reading { ..process, traffic: none }], 1000).has_hidden_traffic
}

test "the threads of every process count, and one process's hidden traffic is enough to flag" {
  waiting = Thread { id: 10, is_blocked: false, running_ns: 0, queued_ns: 100_000_000 }
  blocked = Thread { ..waiting, id: 11, is_blocked: true, queued_ns: 20_000_000 }
  used = Meter().advance(
    [
      Reading { ..newborn(10, 1), threads: [waiting, blocked] },
      Reading { ..newborn(12, 10), traffic: none, threads: [Thread { ..blocked, id: 12 }] },
    ],
    1000,
  )
  expect (used.queued_ms, used.blocked_threads, used.has_hidden_traffic) == (140, 2, true)
}

test "a child that's mistaken for its reaped twin takes nothing from the others' work" {
  var kernel = Kernel(), meter = Meter()
  for _ in 0..3 { kernel.fork(0) }
  charge(edit kernel.processes[1], 5000)
  charge(edit kernel.processes[2], 5000)
  kernel.processes[1].traffic = Traffic { read: 900_000, written: 900_000 }
  _ = meter.advance(kernel.processes, 1000)

  // The first twin had far more traffic, but it's the second that's reaped.
  kernel.end(2, true)
  kernel.end(1, false)
  charge(edit kernel.processes[1], 10)
  kernel.work = 10
  kernel.expect_sample(edit meter)
  kernel.expect_sample(edit meter)
}

test "counters that no machine could reach are refused, and the next sample starts from them" {
  var meter = Meter(), process = newborn(10, 1)
  charge(edit process, 2_000_000_000_000)
  expect meter.advance([process], 1000) fails ImpossibleCounters {}
  charge(edit process, 10)
  expect meter.advance([process], 1000).cpu_ms == 10
}

// A process's true times, of which its totals only show whole ticks.
data Clocks {
  pid: Int,
  threads_ns: [Int; 2] = [0, 0],
  user_ns: Int = 0,
  system_ns: Int = 0,
  reaped_user_ns: Int = 0,
  reaped_system_ns: Int = 0,
  reaped_faults: Int = 0,
}

fn in_ticks(ns: Int) -> Int { ns / 10_000_000 * 10 }

fn Clocks.reading(self) -> Reading {
  var reading = newborn(@pid, if @pid == 10 { 1 } else { 10 })
  reading.stat.reaped.cpu_ms = in_ticks(@reaped_user_ns) + in_ticks(@reaped_system_ns)
  reading.stat.total.cpu_ms = in_ticks(@user_ns) + in_ticks(@system_ns) + reading.stat.reaped.cpu_ms
  reading.stat.reaped.page_faults = @reaped_faults
  reading.stat.total.page_faults += @reaped_faults
  for at, running_ns in @threads_ns {
    reading.threads.push(Thread { id: @pid * 2 + at, is_blocked: false, running_ns, queued_ns: 0 })
  }

  reading
}

data Turn { who: u8, micros: u16, is_system: Bool, is_second_thread: Bool }

// Returns the nanoseconds that were worked.
fn take_turns(edit processes: List<Clocks>, turns: [Turn]) -> Int {
  for turn in turns {
    ns = Int(turn.micros) * 1000
    edit process = processes[Int(turn.who) % processes.size]
    process.threads_ns[if turn.is_second_thread { 1 } else { 0 }] += ns
    if turn.is_system { process.system_ns += ns } else { process.user_ns += ns }
  }

  turns.sum(turn => Int(turn.micros) * 1000)
}

fn counted_ns(edit meter: Meter, processes: [Clocks]) -> Int {
  meter.advance(processes.map(process => process.reading()), 1000).cpu_ms * 1_000_000
}

test "a sample has its own work to the millisecond, however many processes share it" (
  samples: List<List<Turn>>,
) {
  var processes = List.filled_by(12, at => Clocks { pid: 10 + at }), meter = Meter()
  for turns in samples {
    worked_ns = take_turns(edit processes, turns)
    expect (counted_ns(edit meter, processes) - worked_ns).abs() < 1_000_000
  }
}

test "the fractions of a tick aren't counted again when their processes are reaped" (
  turns: List<Turn>,
) {
  var processes = List.filled_by(12, at => Clocks { pid: 10 + at }), meter = Meter()
  worked_ns = take_turns(edit processes, turns)
  var total_ns = counted_ns(edit meter, processes)
  while processes.size > 1 {
    child = processes.remove(1)
    processes[0].reaped_user_ns += child.user_ns
    processes[0].reaped_system_ns += child.system_ns
    processes[0].reaped_faults += child.reading().stat.total.page_faults
    total_ns += counted_ns(edit meter, processes)
  }

  expect (total_ns - worked_ns).abs() < 1_000_000
}

test "a worker that vanishes isn't taken for the job that its grandparent reaps" {
  var kernel = Kernel(), meter = Meter()
  for parent in [0, 1, 0] { kernel.fork(parent) }
  charge(edit kernel.processes[2], 5000)
  charge(edit kernel.processes[3], 4500)
  transfer(edit kernel.processes[3], Traffic { read: 9_000_000_000, written: 0 })
  _ = meter.advance(kernel.processes, 1000)

  charge(edit kernel.processes[3], 500)
  kernel.work = 500
  kernel.end(3, true)
  kernel.end(2, false)
  kernel.expect_sample(edit meter)
}

test "workers that vanish from a running pool change nothing, whatever the others reap" (
  members: [Member; 5],
  pool_parent: u8,
  workers: [u8; 3],
  ends: [u8; 3],
) {
  var kernel = Kernel(), meter = Meter()
  for at, member in members {
    kernel.fork(Int(member.parent) % (at + 1))
    charge(edit kernel.processes[at + 1], Int(member.work) % 4 * 10)
    kernel.fetch(at + 1, Int(member.fetched))
  }

  pool = kernel.processes.size
  kernel.fork(Int(pool_parent) % pool)
  for at, work in workers {
    kernel.fork(pool)
    charge(edit kernel.processes[pool + 1 + at], Int(work) % 4 * 10)
  }

  _ = meter.advance(kernel.processes, 1000)
  kernel.fetched = 0
  for _ in workers { kernel.end(pool + 1, false) }

  // The pool is the last process, and stays.
  for who in ends { kernel.end(Int(who) % (kernel.processes.size - 1), true) }
  kernel.expect_sample(edit meter)
}

test "an orphan that no sample saw still has its fractions of a tick, and its wait for a core" {
  var meter = Meter(), reaped = Orphans {}
  for _ in 0..100 { reaped.add(with_thread(3, 4)[0], [], meter) }
  used = meter.advance([], 1000, reaped)
  expect (used.cpu_ms, used.queued_ms) == (300, 400)
  expect meter.advance([], 1000) == usage.idle
}
