// Samples a solver in the simulated /proc, whenever a test says so, and records it in the file
// `out`.
import sim
import tasks
import unix
import ./fake_proc { Fake, put }
import ./family { Strangers, Subject }
import ./procfs
import ./recorder { Recorder }
import ./recording { Header, IntervalMillis, Recording }
import ./sampler { Sampler }

pub const header = Header {
  command: "solver",
  started: Moment.epoch(),
  interval_ms: 1000,
  tool_cores: 4,
}

// The solver is process 50, and starts now.
pub data Scene { subject: Subject, sampler: Sampler, recorder: Recorder }

// As under `attach`, so the first sample is a gap.
pub fn Scene.attached(interval_ms: IntervalMillis = 1000) -> Scene { Scene.of(interval_ms, false) }

// As under `run`. Whatever is below the tool already is a stranger.
pub fn Scene.from_start(interval_ms: IntervalMillis = 1000) -> Scene { Scene.of(interval_ms, true) }

fn Scene.of(interval_ms: IntervalMillis, is_seen_from_start: Bool) -> Scene {
  sim.set_max_delay(0ms)  // These tests compare exact times.
  var subject = Subject { pid: 50, started_ms: procfs.since_boot_ms(), is_seen_from_start }
  if is_seen_from_start {
    subject.adopter = Process.pid()
    subject.strangers = Strangers.find()
  }

  Scene {
    subject,
    sampler: Sampler(subject, interval_ms),
    recorder: Recorder.create("out", Header { ..header, interval_ms }),
  }
}

pub fn Scene.sample(edit self) {
  if @sampler.sample() is some(sample) { @recorder.add(:sample(sample)) }
}

// The solver keeps one core busy meanwhile.
pub fn Scene.sample_after(edit self, time: Duration) {
  _ = tasks.sleep(time)
  put(Fake { pid: 50, cpu_ticks: @subject.age_ms() / 10 })
  @sample()
}

pub fn Scene.activities(self) -> Text {
  @recorder.recording.run.slices.map(slice => slice.seen?.activity.letter else "?").join("")
}

// Each slice's end, and its processor time if it was sampled.
pub fn samples_in(saved: Recording) -> List<(Int, Int?)> {
  saved.run.slices.map(slice => (slice.end, slice.seen?.usage.cpu_ms))
}
