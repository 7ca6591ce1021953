// Generated runs, for tests that take parameters.
import ./run { Run }
import ./sketches { PlainSample, second_of }
import ./usage { Usage }

// Some samples in a row, of one letter of a sketch. Their lengths are uneven, as real ones are.
pub data Streak { letter: Choice, count: StreakSize, ms: SampleLength }
pub type StreakSize = Int where 1 <= it <= 6
pub type SampleLength = Int where 900 <= it <= 1100

pub fn run_of_streaks(streaks: [Streak]) -> Run {
  sketches.run_from(streaks.flat_map(streak => {
    List.filled(streak.count, PlainSample {
      ms: streak.ms,
      used: second_of("SPRW.MQ?"[streak.letter]),
    })
  }))
}

// Some samples in a row, near the thresholds in NOTES.md. Each varies a little from the last.
pub data Spell {
  count: Count,
  is_sampled: Chance,
  busy: Choice,
  queued: Choice,
  read: Rate,
  written: Rate,
  memory: Choice,
  is_blocked: Bool,
  is_hidden: Bool,
}

pub type Count = Int where 1 <= it <= 14
pub type Chance = Int where 0 <= it < 6
pub type Choice = Int where 0 <= it < 8
pub type Rate = Int where 0 <= it < 10
pub type Spells = List<Spell> where 1 <= it.size <= 8

const busy_tenths = [0, 1, 4, 5, 9, 14, 15, 70]
const queued_tenths = [0, 0, 0, 0, 0, 1, 5, 20]
const kilobytes_per_second = [0, 0, 0, 1, 100, 999, 1000, 19_999, 20_000, 400_000]

fn Spell.usage(self, ms: Int, at: Int) -> Usage? {
  if @is_sampled == 5 { return none }
  Usage {
    cpu_ms: ms * busy_tenths[@busy] / 10,
    queued_ms: ms * queued_tenths[@queued] / 10,
    read_bytes: ms * kilobytes_per_second[@read],
    written_bytes: ms * kilobytes_per_second[@written],
    memory_bytes: (@memory * 300 + (at + 1) * 7 % 11) * 1_000_000,
    blocked_threads: if @is_blocked { 1 } else { 0 },
    has_hidden_traffic: @is_hidden,
  }
}

// A `Choice` picks one of these.
pub const intervals = [150, 250, 500, 1000, 2000, 7000, 60_000, 3_600_000]

pub fn uneven_samples(spells: [Spell], interval_ms: Int) -> List<PlainSample> {
  var samples = List<PlainSample>()
  for spell in spells {
    for _ in 0..spell.count {
      ms = interval_ms + [0, 10, 0, -30, interval_ms][samples.size % 5]
      samples.push(PlainSample { ms, used: spell.usage(ms, samples.size) })
    }
  }

  samples
}
