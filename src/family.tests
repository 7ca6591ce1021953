import system { FakeDisk }
import ./fake_proc { Fake, put }

with Fs, Disk, FileInfo, FileControl = FakeDisk.new()

test "descendants are found in any order of pids, each once, and strangers aren't" {
  for (pid, parent) in [(1, 0), (50, 1), (30, 50), (20, 30), (60, 1), (70, 60)] {
    put(Fake { pid, parent })
  }

  expect read(procfs.every_stat(), stat => stat.pid == 50).map(reading => reading.stat.pid)
    == [50, 30, 20]
  expect read(procfs.every_stat(), stat => stat.pid is 50 | 30).map(reading => reading.stat.pid)
    == [30, 50, 20]
}

test "a child that's reaped during the reading is counted once" {
  // Only the longer time is sure to have the reading wait for the child.
  reaping_time = each(10ms, 1s)
  is_pid_reused = each(false, true)
  put(Fake { pid: 50, cpu_ticks: 1 })
  put(Fake { pid: 51, parent: 50, state: "X", cpu_ticks: 700 })
  (readings, _) = tasks.all(
    () => read(procfs.every_stat(), stat => stat.pid == 50),
    () => {
      _ = tasks.sleep(reaping_time)
      put(Fake { pid: 50, cpu_ticks: 701 })
      _ = Fs.files.swap_remove("/proc/51/stat")
      if is_pid_reused { put(Fake { pid: 51, started_ticks: 100 }) }
    },
  )
  expect readings.map(reading => reading.stat.total.cpu_ms) == [7010]
}
