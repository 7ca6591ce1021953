// A simulated /proc, for the tests of whatever reads it.
import system { FakeDisk }

with Fs, Disk, FileInfo, FileControl = FakeDisk.new()

// A process, or one of its threads.
pub data Fake {
  pid: Int,
  parent: Int = 1,
  state: Text = "R",
  thread_count: Int = 1,
  started_ticks: Int = 0,
  cpu_ticks: Int = 0,
  read_bytes: Int = 0,
  allowed_cores: Text = "0-3",
}

pub fn Fake.stat(self) -> Text {
  "{@pid} (solver) {@state} {@parent} 0 0 0 -1 0 90 0 0 0 {@cpu_ticks} 0 0 0 20 0 {@thread_count} 0 {@started_ticks} 0 0\n"
}

pub fn Fake.status(self) -> Text {
  "Name:\tsolver\nVmRSS:\t    2000 kB\nCpus_allowed_list:\t{@allowed_cores}\n"
}

pub fn Fake.files(self) -> List<(Text, Text)> {
  stat = @stat()
  [
    ("/proc/{@pid}/io", "rchar: 7\nread_bytes: {@read_bytes}\nwrite_bytes: 0\n"),
    ("/proc/{@pid}/status", @status()),
    ("/proc/{@pid}/task/{@pid}/stat", stat),
    ("/proc/{@pid}/task/{@pid}/schedstat", "{@cpu_ticks * 10_000_000} 500 1\n"),
    ("/proc/{@pid}/stat", stat),
  ]
}

// Writes the process's files, over any that it had.
pub fn put(process: Fake) {
  for (path, text) in process.files() { Fs.files[path] = text.bytes }
}

// A thread that isn't its process's first.
pub fn put_thread(thread: Fake, pid: Int) {
  Fs.files["/proc/{pid}/task/{thread.pid}/stat"] = thread.stat().bytes
  Fs.files["/proc/{thread.pid}/status"] = thread.status().bytes
}

// /proc/stat, for a machine with this many cores online.
pub fn machine_stat(count: Int) -> Text {
  "cpu  9 9\n" + List.filled_by(count, core => "cpu{core} 1 1\n").join("") + "intr 7\n"
}
