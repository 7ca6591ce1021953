// Numbers as the report shows them.

// The nearest number of tenths of a second. Two times print alike exactly if these are equal.
pub fn to_tenths(ms: Int) -> Int { (ms + 50) / 100 }

// Hours, minutes and seconds, to the nearest tenth.
pub fn clock(ms: Int) -> Text {
  tenths = to_tenths(ms)
  seconds = tenths / 10
  "{seconds / 3600}:{(seconds / 60 % 60).zero_pad(2)}:{(seconds % 60).zero_pad(2)}.{tenths % 10}"
}

expect clock(0) == "0:00:00.0"
expect clock(3_599_950) == "1:00:00.0"
expect clock(97_445_649) == "27:04:05.6"

pub fn bytes(count: F64) -> Text {
  if count < 999.5 { return "{count.to_fixed(0)} B" }
  var scaled = count / 1000.0
  for unit in ["kB", "MB", "GB"] {
    if scaled < 999.95 { return "{scaled.to_fixed(1)} {unit}" }
    scaled /= 1000.0
  }

  "{scaled.to_fixed(1)} TB"
}

expect bytes(999.0) == "999 B"
expect bytes(999_999.0) == "1.0 MB"
expect bytes(2.5e15) == "2500.0 TB"

pub fn percent(amount: Int, whole: Int) -> Text {
  require whole > 0

  "{(F64(amount) * 100.0 / F64(whole)).to_fixed(1)}%"
}

expect percent(2, 3) == "66.7%"
