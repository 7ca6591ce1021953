// A run as it's saved: one line of JSON for its header, one for each sample, and one for its end.
import json { Json }
import ./run { Run, Slice }
import ./usage { Cores, Millis, Usage }

// `tool_cores` are those that this tool could use. The program's are `Recording.cores`.
pub data Header { command: Text, started: Moment, interval_ms: IntervalMillis, tool_cores: Cores }

pub Header is Json { tool_cores as "cores" }

// Linux counts processor time in ticks of 10 ms, which would swamp a shorter interval.
pub type IntervalMillis = Int where 50 <= it <= 86_400_000

// `usage` is since the sample before. It's none if that time wasn't sampled.
pub data Sample { at_ms: Millis, usage: Usage? }

pub type Ending =
  | exited(Int)
  | killed(Int)
  | ended         // only a process's parent learns how
  | left_running  // the watching stopped first

pub type Line = header(Header) | sample(Sample) | end(Ending)

Line is Json { is_saved = true }

pub fn Line.encode(self) -> Text { json.encode(self) + "\n" }

// `ending` is none if the recording is still being made, or was cut short.
pub data Recording { header: Header, run: Run, ending: Ending? = none }

// The count of allowed cores that held for the most parallel time, and the larger on a tie. If no
// parallel sample has a count, the tool's own stands.
pub fn Recording.cores(self) -> Cores {
  claim if any slice in @run.slices { parallel_cores(slice) is not none } {
    time_with(@run.slices, result) > 0 and every other: Cores {
      lead = time_with(@run.slices, result) - time_with(@run.slices, other)
      lead > 0 or (lead == 0 and result >= other)
    }
  } else {
    result == @header.tool_cores
  }

  var times = Map<Cores, Int>()
  for at, slice in @run.slices {
    invariant every count: Cores {
      (times.get(count) else 0) == time_with(@run.slices[..at], count)
    }

    invariant every _, time in times { time > 0 }
    invariant times.is_empty() == every each in @run.slices[..at] { parallel_cores(each) is none }

    cores = parallel_cores(slice) else continue
    times.get_or_insert(cores, 0) += slice.length()
  }

  times.keys().max_by(cores => (times[cores], cores)) else @header.tool_cores
}

fn parallel_cores(slice: Slice) -> Cores? {
  // The claim on `Recording.cores` calls this too, so it wouldn't notice a slip here. The samples
  // that have a say go by the same rule as those that an estimate divides by the core factor.
  claim result
    == if run.has_parallel_threads(slice) { slice.seen?.usage.allowed_cores } else { none }

  if slice.shows(:parallel) { slice.seen?.usage.allowed_cores } else { none }
}

spec fn time_with(slices: [Slice], cores: Int) -> Int {
  slices.sum(slice => if parallel_cores(slice) == cores { slice.end - slice.start } else { 0 })
}

pub data Damaged { line_number: Int, problem: Text }

pub fn parse(contents: [u8]) -> Recording {
  lines = complete_lines(contents)
  first = lines.first()?.utf8() else fail not_a_recording()
  some(:header(header)) = json.try_decode<Line>(first) else fail not_a_recording()

  var recording = Recording { header, run: Run() }
  for at in 1..lines.size {
    line_number = at + 1
    line = json.decode<Line>(lines[at]) catch e { fail Damaged { line_number, problem: "{e}" } }
    recording.add(line) catch e { fail Damaged { line_number, problem: e.message } }
  }

  recording
}

fn not_a_recording() -> Damaged {
  Damaged { line_number: 1, problem: "this isn't a recording" }
}

// A kill or a full disk can leave half of a line, and a power cut can leave zeros.
fn complete_lines(contents: [u8]) -> List<[u8]> {
  written = contents[..contents.find_or_end(0)]
  end = written.find_last('\n') else return []
  written[..end].split('\n').list()
}

pub table Misplaced | message: Str {
  after_the_end     | "it comes after the end of the run"
  second_header     | "it's a second header"
  not_later         | "it isn't later than the sample before it"
}

pub fn Recording.add(edit self, line: Line) {
  if @ending is not none { fail Misplaced.after_the_end }
  match line {
    :header(_) => fail Misplaced.second_header
    :sample(sample) if sample.at_ms <= @run.length() => fail Misplaced.not_later
    :sample(sample) => @run.extend_to(sample.at_ms, sample.usage)
    :end(ending) => @ending = ending
  }
}
