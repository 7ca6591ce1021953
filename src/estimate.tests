import ./sketches { chapters_of, four_cores, recording_of, run_from, run_of, samples_of, sketch }
import ./usage { Usage }

// On a recording of four cores.
fn candidates_of(names: [Str]) -> List<Candidate> {
  names.map(name => {
    machine = machines.parse(name)
    Candidate { machine, speedup: Speedup(machine, 4) }
  })
}

test "the table has a column for each machine, and counts both kinds of gap" {
  chapters = chapters_of("RRRSSSQSSS?QQ?QQQ...")
  expect time_table(chapters, 20_000, candidates_of(["disk=3,cores=8", "disk=2"])) == """
    Time spent                  recorded  disk=3,cores=8     disk=2
    reading                    0:00:03.0       0:00:01.0  0:00:01.5
    single-threaded work       0:00:06.0       0:00:06.0  0:00:06.0
    parallel work              0:00:04.0       0:00:02.0  0:00:04.0
    writing                    0:00:00.0       0:00:00.0  0:00:00.0
    unexplained waiting        0:00:03.0       0:00:03.0  0:00:03.0
    gaps                       0:00:04.0       0:00:04.0  0:00:04.0
    run with more threads      0:00:20.0       0:00:16.0  0:00:18.5
    run with the same threads  0:00:20.0       0:00:18.0  0:00:18.5

    """
}

// The lines after the table.
fn conclusions_on(whole: run.Run, names: [Str]) -> List<Text> {
  text = write(recording_of(whole), 3000, candidates_of(names))
  text.lines()[14..].map(line => "{line}")
}

test "each run has its own winner" {
  expect conclusions_on(run_of("RRRRQQQQQQ"), ["cores=5", "cores=8", "disk=2"]) == [
    "With more threads, cores=8 could save the most: 0:00:03.0 (30.0%).",
    "With the same threads, disk=2 could save the most: 0:00:02.0 (20.0%).",
  ]
}

test "of runs that print alike, the first wins, with its own saving" {
  // These leave 1049, 950 and 1052 ms.
  expect conclusions_on(run_of("RRRR"), ["disk=3.81", "disk=4.21"])[0]
    == "With more threads, disk=3.81 could save the most: 0:00:03.0 (73.8%)."
  expect conclusions_on(run_of("RRRR"), ["disk=3.8", "disk=3.81"])[0].contains("disk=3.81 could")
}

test "the winner is named if its own saving is 1% of the run" {
  whole = run_of("RR" + "S".repeat(98))
  expect conclusions_on(whole, ["disk=2", "disk=1.99"])[0]
    == "With more threads, disk=2 could save the most: 0:00:01.0 (1.0%)."
  expect conclusions_on(whole, ["disk=1.99", "disk=2"])[0]
    == "With more threads, none of these could save 1% of the run."
}

test "a machine that's a byte short is passed over, even if that leaves none" {
  fitting = sketch("QQQ") + samples_of([(1, Usage { ..four_cores, memory_bytes: 2_000_000_000 })])
  expect conclusions_on(run_from(fitting), ["cores=8,memory=2GB"]).size == 2

  larger = fitting + samples_of([(1, Usage { ..four_cores, memory_bytes: 2_000_000_001 })])
  expect conclusions_on(run_from(larger), ["cores=8,memory=2GB", "memory=1GB"]) == [
    "With more threads, none of these could save 1% of the run.",
    "With the same threads, none of these could save 1% of the run.",
    "cores=8,memory=2GB is passed over: the run used 2.0 GB of memory.",
    "memory=1GB is passed over: the run used 2.0 GB of memory.",
  ]
}

test "a run that's all one gap has no winner, and needs no memory" {
  expect conclusions_on(run_of("??"), ["cores=8,memory=1GB"]) == [
    "With more threads, none of these could save 1% of the run.",
    "With the same threads, none of these could save 1% of the run.",
    "0:00:02.0 (100.0%) wasn't sampled, and the bounds leave it out.",
  ]
}
