// What the orphans that this tool has reaped since the last sample leave for the next one.
import ./meter { Gain, Meter }
import ./procfs { Reading }

pub data Orphans {
  // The last readings of those that the meter knows. Each may have reaped others that it knows,
  // which only the next sample can show.
  known: List<Reading> = [],
  // The work of the rest. There can be any number of those, so it's added up as they come.
  unseen: Gain = Gain {},
  // The cores that were allowed to those that worked, which can't be read once they're reaped.
  cores: Set<Int> = Set(),
}

pub fn Orphans.add(edit self, last: Reading, cores: [Int], meter: Meter) {
  if meter.knows(last.stat) { @known.push(last) } else { @unseen.add_whole_life(last) }
  @cores.extend(cores)
}
