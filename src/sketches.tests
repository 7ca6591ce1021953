// Runs for tests. Sketch the samples with `sketch` or `samples_of`, and join them with `+`. Then
// `run_from` makes a run of them, and `file_of` or `older_file_of` a recording's text.
import ./recording { Header, Line, Recording, Sample }
import ./run { Run }
import ./timeline { Chapter }
import ./usage { Usage, idle }

// `used` is none for a gap in sampling.
pub data PlainSample { ms: Int, used: Usage? }

// One second for each letter. The letters are those of the timeline, with Q for parallel work on
// more threads than P has, and M for single-threaded work in more memory than S has.
pub fn sketch(letters: Str) -> List<PlainSample> {
  letters.bytes.map(letter => PlainSample { ms: 1000, used: second_of(letter) })
}

pub fn second_of(letter: u8) -> Usage? {
  match letter {
    'R' => Usage { ..idle, cpu_ms: 100, read_bytes: 50_000_000 }
    'S' => Usage { ..idle, cpu_ms: 1000 }
    'M' => Usage { ..idle, cpu_ms: 1000, memory_bytes: 2_000_000_000 }
    'P' => Usage { ..idle, cpu_ms: 2000 }
    'Q' => Usage { ..idle, cpu_ms: 4000 }
    'W' => Usage { ..idle, cpu_ms: 100, written_bytes: 30_000_000 }
    '.' => idle
    '?' => none
    else => panic("not a letter of a sketch")
  }
}

// For what letters can't say. Each spell is so many samples of one usage, each `ms` long, or else a
// single gap of that much time.
pub fn samples_of(spells: [(Int, Usage?)], ms: Int = 1000) -> List<PlainSample> {
  spells.flat_map(((count, used)) => {
    if used is none { return [PlainSample { ms: count * ms, used }] }
    List.filled(count, PlainSample { ms, used })
  })
}

pub fn repeated(count: Int, samples: [PlainSample]) -> List<PlainSample> {
  List.filled(count, copy samples).flat_map(round => round)
}

// Usages for `samples_of`, each for one second of a solver that holds 500 MB.
pub const asleep = Usage { ..idle, memory_bytes: 500_000_000 }
pub const blocked = Usage { ..asleep, blocked_threads: 1 }
pub const reader = Usage { ..asleep, cpu_ms: 100, read_bytes: 50_000_000 }
pub const writer = Usage { ..asleep, cpu_ms: 100, written_bytes: 30_000_000 }
pub const one_thread = Usage { ..asleep, cpu_ms: 1000 }
pub const taking_turns = Usage { ..one_thread, queued_ms: 600 }
pub const two_cores = Usage { ..asleep, cpu_ms: 2000 }
pub const four_cores = Usage { ..asleep, cpu_ms: 4000 }
pub const four_threads = Usage { ..two_cores, queued_ms: 2000 }  // on two cores
pub const four_writers = Usage { ..four_threads, written_bytes: 400_000_000 }

pub fn run_from(samples: [PlainSample]) -> Run {
  var whole = Run()
  for sample in samples { whole.extend_to(whole.length() + sample.ms, sample.used) }
  whole
}

pub fn run_of(letters: Str) -> Run { run_from(sketch(letters)) }

// With a minimum phase length of three seconds.
pub fn chapters_of(letters: Str) -> List<Chapter> { timeline.divide(run_of(letters).slices, 3000) }

pub fn recording_of(take whole: Run, cores: Int = 4, interval_ms: Int = 1000) -> Recording {
  header = Header {
    command: "solver cone.mesh",
    started: Moment.epoch(),
    interval_ms,
    tool_cores: cores,
  }

  Recording { header, run: whole, ending: :exited(0) }
}

// The text that the program's own encoder gives.
pub fn file_of(saved: Recording) -> Text {
  var text = Line.header(saved.header).encode()
  for slice in saved.run.slices {
    text += Line.sample(Sample { at_ms: slice.end, usage: slice.seen?.usage }).encode()
  }

  if saved.ending is some(ending) { text += Line.end(ending).encode() }
  text
}

const clean_exit = "\{\"end\":\{\"exited\":0}}\n"
pub const torn_line = `{"sample":{"at_`

// The text that an earlier version of the tool left, with no `allowed_cores`. It's written by hand,
// so that it stays the same whatever happens to the encoder. `tail` follows the last sample.
pub fn older_file_of(
  samples: [PlainSample],
  cores: Int = 2,
  interval_ms: Int = 1000,
  tail: Str = clean_exit,
) -> Text {
  var text = `{"header":{"command":"solver","started":"2027-01-01T00:00:00Z",`, at_ms = 0
  text += `"interval_ms":` + "{interval_ms}" + `,"cores":` + "{cores}}}\n"
  for sample in samples {
    at_ms += sample.ms
    text += `{"sample":{"at_ms":` + "{at_ms}"
    if sample.used is some(used) {
      fields: List<(Text, Text)> = [
        ("cpu_ms", "{used.cpu_ms}"),
        ("queued_ms", "{used.queued_ms}"),
        ("read_bytes", "{used.read_bytes}"),
        ("written_bytes", "{used.written_bytes}"),
        ("memory_bytes", "{used.memory_bytes}"),
        ("blocked_threads", "{used.blocked_threads}"),
        ("has_hidden_traffic", "{used.has_hidden_traffic}"),
      ]
      text += `,"usage":{` + fields.map(((name, value)) => "\"{name}\":{value}").join(",") + "}"
    }

    text += "}}\n"
  }

  text + tail
}
