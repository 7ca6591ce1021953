import io
import system { FakeDisk, FakeLog }
import tasks
import unix { FakeProcess }
import ./fake_proc { Fake, put, put_thread }
import ./recording
import ./scene { Scene }

with Fs, Disk, FileInfo, FileControl = FakeDisk.new(),
  Process = FakeProcess.new(),
  Log = FakeLog.new()

// What one thread does in a sample. Each bit of `mask` allows it a core.
data Shift { is_working: Bool, mask: Mask }
type Mask = Int where 1 <= it <= 255
data Round { shifts: [Shift; 4], is_long: Bool, is_stalled: Bool }

fn cores_in(mask: Int) -> List<Int> {
  List.filled_by(8, core => core).filter(core => ((mask >> core) & 1) == 1)
}

// Two processes have two threads each. Linux has room for eight cores, of which seven are online.
test "a recording's cores are those that its working threads had for most of its parallel time" (
  rounds: List<Round>,
) {
  var scene = Scene.from_start(), running_ms = [0, 0, 0, 0], times = [0; 8]
  Fs.files["/proc/stat"] = fake_proc.machine_stat(7).bytes

  for round in rounds {
    is_gap = round.is_long and round.is_stalled
    ms = if is_gap { 4000 } else if round.is_long { 2000 } else { 1000 }
    _ = tasks.sleep(Duration.from_ms(ms))

    var allowed = 0
    for at, shift in round.shifts {
      if shift.is_working {
        running_ms[at] += ms
        allowed = allowed | (shift.mask & 127)
      }
    }

    for at, shift in round.shifts {
      (id, first) = (50 + at, at - at % 2)
      thread = Fake {
        pid: id,
        parent: if first == 0 { 1 } else { 50 },
        cpu_ticks: (running_ms[first] + running_ms[first + 1]) / 10,
        allowed_cores: cores_in(shift.mask).map(core => "{core}").join(","),
      }

      if at == first { put(thread) } else { put_thread(thread, 50 + first) }
      Fs.files["/proc/{50 + first}/task/{id}/schedstat"] =
        "{running_ms[at] * 1_000_000} 0 1\n".bytes
    }

    scene.sample()
    is_parallel = not is_gap and round.shifts.count(shift => shift.is_working) >= 2
    if is_parallel { times[cores_in(allowed).size] += ms }
  }

  times[0] = 0
  longest = times.max() else 0
  due = if longest == 0 { some(4) } else { times.find_last_where(time => time == longest) }
  expect scene.recorder.recording.cores() == due
  expect recording.parse(io.read("out")).cores() == due
}

test "a thread that ends during a sample counts toward its cores, and not toward the next one's" {
  var scene = Scene.from_start()
  Fs.files["/proc/stat"] = fake_proc.machine_stat(16).bytes
  put_thread(Fake { pid: 51, allowed_cores: "3-8" }, 50)
  Fs.files["/proc/50/task/51/schedstat"] = "1000 0 1\n".bytes
  for _ in 0..3 {
    scene.sample_after(1s)
    _ = Fs.files.swap_remove("/proc/50/task/51/stat")
  }

  expect scene.recorder.recording.run.slices.map(slice => slice.seen?.usage.allowed_cores)
    == [9, 9, 4]
}
