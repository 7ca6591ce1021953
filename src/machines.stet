// A machine that could be bought, as it's given to `--machine`.
import ./savings { Factor, Hundredths }

// The most that `--machine` accepts. A recording's own cores, `usage.Cores`, have no such limit.
pub type OfferedCores = Int where 1 <= it <= 1_000_000
pub type Gigabytes = Int where 1 <= it <= 1_000_000

// `name` is the whole machine as it was typed. What it leaves out is none.
pub data Machine {
  name: Text,
  cores: OfferedCores? = none,
  disk: Factor? = none,
  memory: Gigabytes? = none,
}

pub fn Machine.has_room_for(self, bytes: Size) -> Bool {
  gigabytes = @memory else return true
  bytes <= gigabytes * 1_000_000_000
}

pub table Problem  | message: Str {
  unknown_setting  | "expected cores=N, disk=N or memory=NGB, with commas between them"
  repeated_setting | "cores, disk and memory can each be given only once"
  bad_cores        | "cores has to be a whole number, from the recording's cores to 1000000"
  bad_disk         | "disk has to be a number from 1 to 1000000, with at most 2 decimal places"
  bad_memory       | "memory has to be whole gigabytes, from 1GB to 1000000GB"
}

pub fn parse(name: Str) -> Machine {
  var machine = Machine { name }, given = Set<Text>()
  for setting in name.split(',') {
    (key, some(value)) = setting.cut('=') else fail Problem.unknown_setting
    if given.has(key) { fail Problem.repeated_setting }
    given.add(key)

    match key {
      "cores" => machine.cores = parse_cores(value) else fail Problem.bad_cores
      "disk" => machine.disk = parse_disk(value) else fail Problem.bad_disk
      "memory" => machine.memory = parse_memory(value) else fail Problem.bad_memory
      else => fail Problem.unknown_setting
    }
  }

  machine
}

fn parse_cores(text: Str) -> OfferedCores? { OfferedCores.of(try text.parse_digits(10)) }

fn parse_disk(text: Str) -> Factor? { Factor.of(try Hundredths.read(text)) }

fn parse_memory(text: Str) -> Gigabytes? {
  digits = try text.strip_suffix("GB")
  Gigabytes.of(try digits.parse_digits(10))
}
