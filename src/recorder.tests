import sim
import system { FakeDisk, FakeLog }
import unix { FakeProcess }
import ./recording { Sample }
import ./scene { Scene, header, samples_in }
import ./sketches { run_of }

with Fs, Disk, FileInfo, FileControl = FakeDisk.new(),
  Process = FakeProcess.new(),
  Log = FakeLog.new()

test "an earlier recording is never overwritten" {
  io.save("out", "precious")
  expect Recorder.create("out", header) fails io.Error { reason: :exists, .. }
  expect io.read_text("out") == "precious"
}

test "a full disk stops the saving, but not the sampling" {
  var scene = Scene.attached()
  scene.sample_after(1s)
  Fs.free_bytes = 10
  scene.sample_after(1s)
  Fs.free_bytes = 1_000_000
  scene.sample_after(1s)
  scene.recorder.finish(:ended)

  expect scene.recorder.has_failed_to_save and Log.lines.size == 1
  expect scene.recorder.recording.run.length() == 3000
  expect samples_in(recording.parse(io.read("out"))) == [(1000, none)]
}

test "a recording whose end can't be synced counts as incomplete" {
  var scene = Scene.attached()
  scene.sample_after(1s)
  Disk.sync_yielding.answer_next(:failed(:full))
  scene.recorder.finish(:ended)
  expect scene.recorder.has_failed_to_save and Log.lines.size == 1
}

test "whatever the disk does, the report is complete and what was saved can be read" {
  var scene = Scene.attached()
  lines = run_of("SPR?W").slices
    .map(slice => Line.sample(recording.Sample { at_ms: slice.end, usage: slice.seen?.usage }))
  simulate(() => {
    for line in lines { scene.recorder.add(line) }
    scene.recorder.finish(:ended)
  })

  expect scene.recorder.recording == Recording { header, run: run_of("SPR?W"), ending: :ended }
  Disk.restart(Sim.below(10))
  saved = recording.parse(io.read("out"))
  expect saved.run.slices == run_of("SPR?W").slices.first_items(saved.run.slices.size)
  if not scene.recorder.has_failed_to_save { expect saved == scene.recorder.recording }
}

test "a power cut at any point leaves a recording that can be read" {
  var scene = Scene.attached()
  whole = run_of("SPR?W".repeat(each(0, 1, 30)))
  for slice in whole.slices {
    scene.recorder.add(:sample(recording.Sample { at_ms: slice.end, usage: slice.seen?.usage }))
  }

  Disk.restart(each(0..10))
  saved = recording.parse(io.read("out"))
  expect saved.header == header and saved.ending is none
  expect saved.run.slices == whole.slices.first_items(saved.run.slices.size)
}
