// Keeps a recording as it's made, and saves each line as it comes.
import io
import ./recording { Ending, Header, Line, Recording }
import ./run { Run }

pub type Recorder {
  file: io.File,
  pub readonly recording: Recording,
  pub readonly has_failed_to_save: Bool = false,
}

// Fails if the file exists. After this nothing fails, so that a report is always made.
pub fn Recorder.create(path: Path, header: Header) -> Recorder {
  io.save_new(path, Line.header(header).encode())
  file = io.open_to_write(path, create: false)
  Recorder { file, recording: Recording { header, run: Run() } }
}

// Only the end is synced, so that the recording doesn't disturb the disk that it's measuring.
pub fn Recorder.finish(edit self, ending: Ending) {
  @add(:end(ending))
  @file.sync() catch e { @stop_saving(e) }
}

pub fn Recorder.add(edit self, line: Line) {
  // A failed write may leave half of a line, which has to stay last for the file to be read.
  claim if old @has_failed_to_save { io.File.add never called }
  claim if old @has_failed_to_save or io.File.add failed _ { @has_failed_to_save }

  @recording.add(line) catch _ { panic("lines are added in order") }
  if @has_failed_to_save { return }
  @file.add(line.encode()) catch e { @stop_saving(e) }
}

fn Recorder.stop_saving(edit self, failure: io.Error) {
  if not @has_failed_to_save { Log.line("chapters: the recording is incomplete: {failure}") }
  @has_failed_to_save = true
}
