// Runs for tests, sketched with one letter for each second.
import ./recording { Header, Line, Recording, Sample }
import ./run { Run }
import ./usage { Usage, idle }

// The letters are those of the timeline, with Q for parallel work on more threads than P has, and
// M for single-threaded work in more memory than S has.
pub fn second_of(letter: u8) -> Usage? {
  match letter {
    'R' => Usage { ..idle, cpu_ms: 100, read_bytes: 50_000_000 }
    'S' => Usage { ..idle, cpu_ms: 1000 }
    'M' => Usage { ..idle, cpu_ms: 1000, memory_bytes: 2_000_000_000 }
    'P' => Usage { ..idle, cpu_ms: 2000 }
    'Q' => Usage { ..idle, cpu_ms: 4000 }
    'W' => Usage { ..idle, cpu_ms: 100, written_bytes: 30_000_000 }
    '.' => idle
    '?' => none
    else => panic("not a letter of a sketch")
  }
}

pub fn run_of(sketch: Str) -> Run {
  var sketched = Run()
  for letter in sketch.bytes {
    sketched.extend_to(sketched.length() + 1000, second_of(letter))
  }

  sketched
}

// A part of a generated run. Its slices are of uneven lengths, as real ones are.
pub data Stretch { kind: Kind, count: Count, slice_ms: SliceLength }
pub type Kind = Int where 0 <= it < 8
pub type Count = Int where 1 <= it <= 6
pub type SliceLength = Int where 900 <= it <= 1100

pub fn run_from(stretches: [Stretch]) -> Run {
  var generated = Run()
  for stretch in stretches {
    for _ in 0..stretch.count {
      generated.extend_to(
        generated.length() + stretch.slice_ms,
        second_of("SPRW.MQ?"[stretch.kind]),
      )
    }
  }

  generated
}

pub fn recording_of(take whole: Run) -> Recording {
  header = Header {
    command: "solver cone.mesh",
    started: Moment.epoch(),
    interval_ms: 1000,
    tool_cores: 4,
  }

  Recording { header, run: whole, ending: :exited(0) }
}

pub fn file_of(saved: Recording) -> Text {
  var text = Line.header(saved.header).encode()
  for slice in saved.run.slices {
    text += Line.sample(Sample { at_ms: slice.end, usage: slice.seen?.usage }).encode()
  }

  if saved.ending is some(ending) { text += Line.end(ending).encode() }
  text
}
