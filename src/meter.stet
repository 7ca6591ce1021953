// Turns readings of Linux's running totals into what was used between two of them.
import ./orphans { Orphans }
import ./procfs { Effort, Reading, Stat, Thread, Traffic }
import ./usage { Millis, Usage }

pub type Meter {
  // The last reading of each process and thread.
  processes: Map<Int, Account>,
  threads: Map<Int, Thread>,
}

// `counted` is how much of the process's totals has been put in a Usage already. `lead_ns` is
// processor time that has been too, though its totals don't show it yet.
data Account { stat: Stat, traffic: Traffic?, counted: Totals = Totals {}, lead_ns: i128 = 0 }

fn Account.new(first: Reading) -> Account { Account { stat: first.stat, traffic: first.traffic } }

const ns_per_ms = 1_000_000

// Linux rounds four times down to a tick: user and system time, its own and its reaped children's.
const max_lead_ns = 4 * procfs.tick_ms * ns_per_ms

// The processor time since the last reading. The totals miss nothing, but many processes that take
// turns can all reach a tick in one sample. The threads' clocks are exact, but miss whatever has
// ended. So this goes by the clocks, as far as the totals allow.
fn Account.unround(edit self, totals_gain_ms: Int, threads_gain_ns: Int) -> i128 {
  due_ns = i128(totals_gain_ms) * ns_per_ms - @lead_ns
  gain_ns = max(min(threads_gain_ns, due_ns + max_lead_ns), max(due_ns, 0))
  @lead_ns = gain_ns - due_ns
  gain_ns
}

data Totals { cpu_ms: Int = 0, read: Int = 0, written: Int = 0 }

fn Totals.add(edit self, other: Totals) {
  @cpu_ms += other.cpu_ms
  @read += other.read
  @written += other.written
}

// Brings these up to the reading, and returns what that added.
fn Totals.catch_up(edit self, reading: Reading) -> Totals {
  var gain = Totals { cpu_ms: max(reading.stat.total.cpu_ms - @cpu_ms, 0) }
  @cpu_ms = reading.stat.total.cpu_ms
  if reading.traffic is some(traffic) {
    gain.read = max(traffic.read - @read, 0)
    gain.written = max(traffic.written - @written, 0)
    @read = traffic.read
    @written = traffic.written
  }

  gain
}

// What some processes have used since the last reading.
pub data Gain { cpu_ns: i128 = 0, queued_ns: Int = 0, read: Int = 0, written: Int = 0 }

// For a process that no reading had before this, its last.
pub fn Gain.add_whole_life(edit self, last: Reading) {
  var account = Account(last)
  @collect(edit account, last, last.threads)
}

// Brings an account up to its reading. `threads` have only the times that they've gained.
fn Gain.collect(edit self, edit account: Account, reading: Reading, threads: [Thread]) {
  totals = account.counted.catch_up(reading)
  @cpu_ns += account.unround(totals.cpu_ms, threads.sum(thread => thread.running_ns))
  @queued_ns += threads.sum(thread => thread.queued_ns)
  @read += totals.read
  @written += totals.written
}

// Moves as much of what was counted for a reaped child as this account's totals have room for.
// If its traffic is hidden, it takes all of the child's, which will be there when it shows again.
fn Account.take_over(edit self, edit child: Totals) {
  moved = Totals {
    cpu_ms: amount_that_fits(child.cpu_ms, @counted.cpu_ms, @stat.total.cpu_ms),
    read: amount_that_fits(child.read, @counted.read, @traffic?.read),
    written: amount_that_fits(child.written, @counted.written, @traffic?.written),
  }

  @counted.add(moved)
  child.cpu_ms -= moved.cpu_ms
  child.read -= moved.read
  child.written -= moved.written
}

fn amount_that_fits(amount: Int, counted: Int, total: Int?) -> Int {
  if total is some(limit) { min(amount, max(limit - counted, 0)) } else { amount }
}

pub fn Meter.new() -> Meter { Meter { processes: Map(), threads: Map() } }

pub fn Meter.knows(self, stat: Stat) -> Bool {
  @processes.get(stat.pid) is some(account) and account.stat.is_same_process(stat)
}

// The ids of the threads that have been on a processor since the last reading.
pub fn Meter.working_threads(self, readings: [Reading]) -> List<Int> {
  readings.flat_map(reading => {
    reading.threads.filter_map(thread => if @since_last(thread).running_ns > 0 {
      thread.id
    } else {
      none
    })
  })
}

// Totals that ran backward, or grew by more than any machine could use.
pub data ImpossibleCounters {}

// `present` has all of the program's processes, `elapsed_ms` after the last call, and `reaped` has
// the orphans that have gone since. Even if this fails, the next call measures from them.
pub fn Meter.advance(
  edit self,
  present: [Reading],
  elapsed_ms: Int,
  reaped: Orphans = Orphans {},
) -> Usage {
  readings = reaped.known + present

  // A new process may have a reaped orphan's pid, so the accounts that go on are kept apart.
  var continued = Map<Int, Account>()
  for Reading { stat, traffic, .. } in readings {
    if @knows(stat) {
      continued[stat.pid] = Account { ..@processes[stat.pid], stat, traffic }
    }
  }

  is_consistent = @pass_on_reaped(edit continued)

  var gain = reaped.unseen, accounts = Map<Int, Account>()
  for reading in readings {
    pid = reading.stat.pid
    accounts[pid] = if @knows(reading.stat) { continued[pid] } else { Account(reading) }
    gained = reading.threads.map(thread => within(@since_last(thread), elapsed_ms * ns_per_ms))
    gain.collect(edit accounts[pid], reading, gained)
  }

  memory_bytes = readings.sum(reading => reading.memory_bytes)
  threads = readings.flat_map(reading => reading.threads)
  @processes = accounts
  @threads = Map.of(threads, thread => (thread.id, thread))

  if not is_consistent { fail ImpossibleCounters {} }
  Usage {
    cpu_ms: Millis.of((gain.cpu_ns + ns_per_ms / 2) / ns_per_ms) else fail ImpossibleCounters {},
    queued_ms: Millis.of(gain.queued_ns / ns_per_ms) else fail ImpossibleCounters {},
    read_bytes: Size.of(gain.read) else fail ImpossibleCounters {},
    written_bytes: Size.of(gain.written) else fail ImpossibleCounters {},
    memory_bytes: Size.of(memory_bytes) else fail ImpossibleCounters {},
    blocked_threads: threads.count(thread => thread.is_blocked),
    // Only root may see a zombie's traffic, but that hides no more than its last moments.
    has_hidden_traffic: readings.any(
      each => each.traffic is none and each.stat.state != :has_ended
    ),
  }
}

// A reaped child's whole life turns up in its reaper's totals, and mustn't be counted again. But a
// child can also go without that, if it's an orphan or its parent ignores SIGCHLD. So it's passed
// on only if its ancestors have reaped at least as much effort as it had made. Returns false if
// some process's reaped effort went down.
//
// If its parent has gone too, no counter shows which ancestor reaped it, and a wrong guess would
// leave no room for another child. So it's spread over them, the nearest first.
fn Meter.pass_on_reaped(self, edit accounts: Map<Int, Account>) -> Bool {
  var newly_reaped = Map<Int, Effort>()
  for pid, account in accounts {
    newly_reaped[pid] = account.stat.reaped.without(@processes[pid].stat.reaped) else return false
  }

  // Those with only one possible reaper go first, so that no other takes their room. Then the
  // largest do, since a small one would fit in a large one's place.
  var departed = @processes.values().filter(account => not newly_reaped.has(account.stat.pid))
  departed.sort_by(
    gone => (@possible_reapers(gone.stat, accounts).size > 1, -gone.stat.total.cpu_ms)
  )
  for gone in departed {
    reapers = @possible_reapers(gone.stat, accounts).filter(
      pid => newly_reaped.has(pid) and accounts[pid].stat.reaped != @processes[pid].stat.reaped
    )
    if not explain(edit newly_reaped, reapers, gone.stat.total) { continue }

    var counted = copy gone.counted
    for pid in reapers { accounts[pid].take_over(edit counted) }
    if reapers.first() is some(nearest) { accounts[nearest].lead_ns += gone.lead_ns }
  }

  true
}

// Takes a child's effort out of what these processes have reaped, unless that's too little.
fn explain(edit unexplained: Map<Int, Effort>, reapers: [Int], effort: Effort) -> Bool {
  if reapers.sum(pid => unexplained[pid].cpu_ms) < effort.cpu_ms { return false }
  if reapers.sum(pid => unexplained[pid].page_faults) < effort.page_faults { return false }

  var left = effort
  for pid in reapers {
    edit reaped = unexplained[pid]
    taken = Effort {
      cpu_ms: min(left.cpu_ms, reaped.cpu_ms),
      page_faults: min(left.page_faults, reaped.page_faults),
    }

    reaped = reaped.without(taken) else panic("no more is taken than there is")
    left = left.without(taken) else panic("no more is taken than there is")
  }

  true
}

// A process only passes to another ancestor once its parent has ended. The nearest comes first.
fn Meter.possible_reapers(self, stat: Stat, accounts: Map<Int, Account>) -> List<Int> {
  if accounts.get(stat.parent)?.stat is some(now) and now.state != :has_ended { return [now.pid] }

  var ancestors = List<Int>(), parent = stat.parent
  while @processes.get(parent) is some(account) and not ancestors.has(parent) {
    ancestors.push(parent)
    parent = account.stat.parent
  }

  ancestors
}

// The thread, with only the times that it has gained since the last reading.
fn Meter.since_last(self, thread: Thread) -> Thread {
  last = @threads.get(thread.id) else return thread
  running_ns = thread.running_ns - last.running_ns
  queued_ns = thread.queued_ns - last.queued_ns

  // Totals that went down belong to a new thread with the same id.
  if running_ns < 0 or queued_ns < 0 { thread } else { Thread { ..thread, running_ns, queued_ns } }
}

// Linux adds a wait all at once, when it ends. One thread must still never count as more than one.
fn within(gain: Thread, elapsed_ns: Int) -> Thread {
  Thread { ..gain, queued_ns: min(gain.queued_ns, max(elapsed_ns - gain.running_ns, 0)) }
}
