import server/scenarios { CommandResult, run_command, write_file }
import ./generated { Choice, Spells, intervals, uneven_samples }
import ./main { output_of, with_tool }
import ./plain_estimate { Offer, expect_estimate }
import ./run { Run }
import ./sketches {
  asleep, blocked, chapters_of, file_of, four_cores, four_threads, four_writers, older_file_of,
  one_thread, reader, recording_of, run_from, run_of, samples_of, sketch, torn_line,
}
import ./usage { Usage, idle }

// On a recording of four cores.
fn candidates_of(names: [Str]) -> List<Candidate> {
  names.map(name => {
    machine = machines.parse(name)
    Candidate { machine, speedup: Speedup(machine, 4) }
  })
}

test "the table has a column for each machine, and counts both kinds of gap" {
  chapters = chapters_of("RRRSSSQSSS?QQ?QQQ...")
  expect time_table(chapters, 20_000, candidates_of(["disk=3,cores=8", "disk=2"])) == """
    Time spent                  recorded  disk=3,cores=8     disk=2
    reading                    0:00:03.0       0:00:01.0  0:00:01.5
    single-threaded work       0:00:06.0       0:00:06.0  0:00:06.0
    parallel work              0:00:04.0       0:00:02.0  0:00:04.0
    writing                    0:00:00.0       0:00:00.0  0:00:00.0
    unexplained waiting        0:00:03.0       0:00:03.0  0:00:03.0
    gaps                       0:00:04.0       0:00:04.0  0:00:04.0
    run with more threads      0:00:20.0       0:00:16.0  0:00:18.5
    run with the same threads  0:00:20.0       0:00:18.0  0:00:18.5

    """
}

// The lines after the table.
fn conclusions_on(whole: run.Run, names: [Str]) -> List<Text> {
  text = write(recording_of(whole), 3000, candidates_of(names))
  text.lines()[14..].map(line => "{line}")
}

test "each run has its own winner" {
  expect conclusions_on(run_of("RRRRQQQQQQ"), ["cores=5", "cores=8", "disk=2"]) == [
    "With more threads, cores=8 could save the most: 0:00:03.0 (30.0%).",
    "With the same threads, disk=2 could save the most: 0:00:02.0 (20.0%).",
  ]
}

test "of runs that print alike, the first wins, with its own saving" {
  // These leave 1049, 950 and 1052 ms.
  expect conclusions_on(run_of("RRRR"), ["disk=3.81", "disk=4.21"])[0]
    == "With more threads, disk=3.81 could save the most: 0:00:03.0 (73.8%)."
  expect conclusions_on(run_of("RRRR"), ["disk=3.8", "disk=3.81"])[0].contains("disk=3.81 could")
}

test "the winner is named if its own saving is 1% of the run" {
  whole = run_of("RR" + "S".repeat(98))
  expect conclusions_on(whole, ["disk=2", "disk=1.99"])[0]
    == "With more threads, disk=2 could save the most: 0:00:01.0 (1.0%)."
  expect conclusions_on(whole, ["disk=1.99", "disk=2"])[0]
    == "With more threads, none of these could save 1% of the run."
}

test "a machine that's a byte short is passed over, even if that leaves none" {
  fitting = sketch("QQQ") + samples_of([(1, Usage { ..four_cores, memory_bytes: 2_000_000_000 })])
  expect conclusions_on(run_from(fitting), ["cores=8,memory=2GB"]).size == 2

  larger = fitting + samples_of([(1, Usage { ..four_cores, memory_bytes: 2_000_000_001 })])
  expect conclusions_on(run_from(larger), ["cores=8,memory=2GB", "memory=1GB"]) == [
    "With more threads, none of these could save 1% of the run.",
    "With the same threads, none of these could save 1% of the run.",
    "cores=8,memory=2GB is passed over: the run used 2.0 GB of memory.",
    "memory=1GB is passed over: the run used 2.0 GB of memory.",
  ]
}

test "a run that's all one gap has no winner, and needs no memory" {
  expect conclusions_on(run_of("??"), ["cores=8,memory=1GB"]) == [
    "With more threads, none of these could save 1% of the run.",
    "With the same threads, none of these could save 1% of the run.",
    "0:00:02.0 (100.0%) wasn't sampled, and the bounds leave it out.",
  ]
}

// The whole command

test "estimate quotes a machine that it refuses" with scenarios {
  with_tool(() => {
    write_file("four", file_of(recording_of(run_of("Q".repeat(each(10, 0))))))
    (name, problem) = each(
      ("cores=2,disk=3", "cores has to be a whole number, from the recording's cores to 1000000"),
      ("disk=2,disk=3", "cores, disk and memory can each be given only once"),
      ("gpu=1", "expected cores=N, disk=N or memory=NGB, with commas between them"),
    )
    expect run_command("estimate four --machine cores=8 --machine {name}")
      == CommandResult { exit_code: 2, stderr: "chapters: --machine \"{name}\": {problem}\n" }
  })
}

test "estimate needs a machine and takes no factor, and report takes no machine" with scenarios {
  with_tool(() => {
    (command, problem) = each(
      ("estimate x", "--machine is needed"),
      ("estimate x --machine disk=2 --factor 2", "estimate doesn't take --factor"),
      ("--factor 2 estimate x --machine disk=2", "estimate doesn't take --factor"),
      ("estimate x --machine=", `--machine "": expected`),
      ("report x --machine disk=2", "unknown option --machine"),
    )
    printed = run_command(command)
    expect printed.exit_code == 2 and printed.stdout == ""
    expect printed.stderr.contains(problem)
  })
}

test "estimate treats a missing, empty or damaged recording as report does" with scenarios {
  with_tool(() => {
    write_file("blank", "")
    write_file("empty", file_of(recording_of(Run())))
    write_file("damaged", file_of(recording_of(run_of("QQQ"))).replace("2000", "1000"))

    name = each("missing", "blank", "empty", "damaged")
    printed = run_command("estimate {name} --machine cores=8 --min-phase 2s")
    expect printed == run_command("report {name} --min-phase 2s")
    expect printed.exit_code == if name == "empty" { 0 } else { 1 }
  })
}

test "a machine with both upgrades can beat a larger one of either" with scenarios {
  with_tool(() => {
    samples = samples_of([
      (10, reader),
      (10, one_thread),
      (40, four_threads),
      (10, asleep),
      (10, Usage { ..asleep, cpu_ms: 100, written_bytes: 30_000_000 }),
    ])
    printed = output_of(
      "estimate cone --machine cores=8 --machine disk=4 --machine cores=4,disk=2.5,memory=32GB",
      older_file_of(samples),
    )
    expect printed == """
      solver
      Started 2027-01-01T00:00:00Z, and exited with code 0 after 0:01:20.0.
      Sampled every 1s. The minimum phase length is 10s.

      Time spent                  recorded    cores=8     disk=4  cores=4,disk=2.5,memory=32GB
      reading                    0:00:10.0  0:00:10.0  0:00:02.5                     0:00:04.0
      single-threaded work       0:00:10.0  0:00:10.0  0:00:10.0                     0:00:10.0
      parallel work              0:00:40.0  0:00:10.0  0:00:40.0                     0:00:20.0
      writing                    0:00:10.0  0:00:10.0  0:00:02.5                     0:00:04.0
      unexplained waiting        0:00:10.0  0:00:10.0  0:00:10.0                     0:00:10.0
      gaps                       0:00:00.0  0:00:00.0  0:00:00.0                     0:00:00.0
      run with more threads      0:01:20.0  0:00:50.0  0:01:05.0                     0:00:48.0
      run with the same threads  0:01:20.0  0:01:00.0  0:01:05.0                     0:00:48.0

      With more threads, cores=4,disk=2.5,memory=32GB could save the most: 0:00:32.0 (40.0%).
      With the same threads, cores=4,disk=2.5,memory=32GB could save the most: 0:00:32.0 (40.0%).

      """
  })
}

test "two threads on two cores gain nothing from four" with scenarios {
  with_tool(() => {
    samples = samples_of([(12, reader), (48, Usage { ..asleep, cpu_ms: 2000 })])
    printed = output_of("estimate cone --machine cores=4 --machine disk=3", older_file_of(samples))
    expect printed == """
      solver
      Started 2027-01-01T00:00:00Z, and exited with code 0 after 0:01:00.0.
      Sampled every 1s. The minimum phase length is 10s.

      Time spent                  recorded    cores=4     disk=3
      reading                    0:00:12.0  0:00:12.0  0:00:04.0
      single-threaded work       0:00:00.0  0:00:00.0  0:00:00.0
      parallel work              0:00:48.0  0:00:24.0  0:00:48.0
      writing                    0:00:00.0  0:00:00.0  0:00:00.0
      unexplained waiting        0:00:00.0  0:00:00.0  0:00:00.0
      gaps                       0:00:00.0  0:00:00.0  0:00:00.0
      run with more threads      0:01:00.0  0:00:36.0  0:00:52.0
      run with the same threads  0:01:00.0  0:01:00.0  0:00:52.0

      With more threads, cores=4 could save the most: 0:00:24.0 (40.0%).
      With the same threads, disk=3 could save the most: 0:00:08.0 (13.3%).

      """
  })
}

test "a sample that's credited to both upgrades is divided by the larger factor only"
    with scenarios {
  with_tool(() => {
    samples = samples_of([
      (14, Usage { ..reader, cpu_ms: 1000 }),
      (12, Usage { ..blocked, cpu_ms: 1000, read_bytes: 500_000 }),
      (24, Usage { ..four_writers, queued_ms: 1000, blocked_threads: 1 }),
      (12, blocked),
    ])
    printed = output_of(
      "estimate cone --machine cores=8 --machine disk=2 --machine disk=2,cores=8 --machine cores=4,disk=6",
      older_file_of(samples),
    )
    expect printed == """
      solver
      Started 2027-01-01T00:00:00Z, and exited with code 0 after 0:01:02.0.
      Sampled every 1s. The minimum phase length is 10s.

      Time spent                  recorded    cores=8     disk=2  disk=2,cores=8  cores=4,disk=6
      reading                    0:00:14.0  0:00:14.0  0:00:14.0       0:00:14.0       0:00:14.0
      single-threaded work       0:00:12.0  0:00:12.0  0:00:06.0       0:00:06.0       0:00:02.0
      parallel work              0:00:24.0  0:00:06.0  0:00:12.0       0:00:06.0       0:00:04.0
      writing                    0:00:12.0  0:00:12.0  0:00:06.0       0:00:06.0       0:00:02.0
      unexplained waiting        0:00:00.0  0:00:00.0  0:00:00.0       0:00:00.0       0:00:00.0
      gaps                       0:00:00.0  0:00:00.0  0:00:00.0       0:00:00.0       0:00:00.0
      run with more threads      0:01:02.0  0:00:44.0  0:00:38.0       0:00:32.0       0:00:22.0
      run with the same threads  0:01:02.0  0:00:54.0  0:00:38.0       0:00:38.0       0:00:22.0

      With more threads, cores=4,disk=6 could save the most: 0:00:40.0 (64.5%).
      With the same threads, cores=4,disk=6 could save the most: 0:00:40.0 (64.5%).

      """
  })
}

test "time that's too brief to label keeps its length, but its memory counts" with scenarios {
  with_tool(() => {
    samples = samples_of([
      (20, none),
      (4, Usage { ..four_threads, memory_bytes: 3_000_000_000 }),
      (6, none),
      (12, one_thread),
      (2, four_threads),
      (12, one_thread),
      (2, Usage { ..asleep, queued_ms: 2000 }),
      (12, one_thread),
    ])
    printed = output_of(
      "estimate cone --min-phase 5s --machine cores=8,disk=10 --machine cores=20,memory=2GB",
      older_file_of(samples),
    )
    expect printed == """
      solver
      Started 2027-01-01T00:00:00Z, and exited with code 0 after 0:01:10.0.
      Sampled every 1s. The minimum phase length is 5s.

      Time spent                  recorded  cores=8,disk=10  cores=20,memory=2GB
      reading                    0:00:00.0        0:00:00.0            0:00:00.0
      single-threaded work       0:00:36.0        0:00:36.0            0:00:36.0
      parallel work              0:00:04.0        0:00:01.0            0:00:00.4
      writing                    0:00:00.0        0:00:00.0            0:00:00.0
      unexplained waiting        0:00:00.0        0:00:00.0            0:00:00.0
      gaps                       0:00:30.0        0:00:30.0            0:00:30.0
      run with more threads      0:01:10.0        0:01:07.0            0:01:06.4
      run with the same threads  0:01:10.0        0:01:07.5            0:01:07.2

      With more threads, cores=8,disk=10 could save the most: 0:00:03.0 (4.3%).
      With the same threads, cores=8,disk=10 could save the most: 0:00:02.5 (3.6%).
      cores=20,memory=2GB is passed over: the run used 3.0 GB of memory.
      0:00:04.0 (5.7%) of parallel work came in bursts inside other phases, and is credited.
      0:00:02.0 (2.9%) of parallel work ran on fewer than 1.5 cores, and may only be threads that take turns.
      0:00:26.0 (37.1%) wasn't sampled, and the bounds leave it out.
      0:00:04.0 (5.7%) was too brief to label. Try a shorter --min-phase.

      """
  })
}

test "the fastest machine can't win without enough memory, and a tie goes to the first"
    with scenarios {
  with_tool(() => {
    samples = samples_of([
      (10, Usage { ..one_thread, memory_bytes: 2_000_000_000 }),
      (40, Usage { ..idle, cpu_ms: 3000, queued_ms: 3000, memory_bytes: 12_000_000_000 }),
    ])
    printed = output_of(
      "estimate cone --machine cores=4 --machine cores=16,memory=8GB --machine memory=12GB,cores=8 --machine cores=10",
      older_file_of(samples, cores: 3),
    )
    expect printed == """
      solver
      Started 2027-01-01T00:00:00Z, and exited with code 0 after 0:00:50.0.
      Sampled every 1s. The minimum phase length is 10s.

      Time spent                  recorded    cores=4  cores=16,memory=8GB  memory=12GB,cores=8   cores=10
      reading                    0:00:00.0  0:00:00.0            0:00:00.0            0:00:00.0  0:00:00.0
      single-threaded work       0:00:10.0  0:00:10.0            0:00:10.0            0:00:10.0  0:00:10.0
      parallel work              0:00:40.0  0:00:30.0            0:00:07.5            0:00:15.0  0:00:12.0
      writing                    0:00:00.0  0:00:00.0            0:00:00.0            0:00:00.0  0:00:00.0
      unexplained waiting        0:00:00.0  0:00:00.0            0:00:00.0            0:00:00.0  0:00:00.0
      gaps                       0:00:00.0  0:00:00.0            0:00:00.0            0:00:00.0  0:00:00.0
      run with more threads      0:00:50.0  0:00:40.0            0:00:17.5            0:00:25.0  0:00:22.0
      run with the same threads  0:00:50.0  0:00:40.0            0:00:30.0            0:00:30.0  0:00:30.0

      With more threads, cores=10 could save the most: 0:00:28.0 (56.0%).
      With the same threads, memory=12GB,cores=8 could save the most: 0:00:20.0 (40.0%).
      cores=16,memory=8GB is passed over: the run used 12.0 GB of memory.

      """
  })
}

test "a recording that's cut short gets an estimate, though no machine helps it" with scenarios {
  with_tool(() => {
    samples = samples_of([(20, one_thread), (10, asleep)])
    printed = output_of(
      "estimate cone --machine cores=64,disk=10 --machine memory=1GB",
      older_file_of(samples, cores: 4, tail: torn_line),
    )
    expect printed == """
      solver
      Started 2027-01-01T00:00:00Z, and the recording breaks off after 0:00:30.0.
      Sampled every 1s. The minimum phase length is 10s.

      Time spent                  recorded  cores=64,disk=10  memory=1GB
      reading                    0:00:00.0         0:00:00.0   0:00:00.0
      single-threaded work       0:00:20.0         0:00:20.0   0:00:20.0
      parallel work              0:00:00.0         0:00:00.0   0:00:00.0
      writing                    0:00:00.0         0:00:00.0   0:00:00.0
      unexplained waiting        0:00:10.0         0:00:10.0   0:00:10.0
      gaps                       0:00:00.0         0:00:00.0   0:00:00.0
      run with more threads      0:00:30.0         0:00:30.0   0:00:30.0
      run with the same threads  0:00:30.0         0:00:30.0   0:00:30.0

      With more threads, none of these could save 1% of the run.
      With the same threads, none of these could save 1% of the run.

      """
  })
}

// A choice of 0 leaves that setting out. Some factors are close enough for their runs to print
// alike.
data Wish { cores: Choice, disk: Choice, memory: Choice } where cores + disk + memory > 0
type Wishes = List<Wish> where 1 <= it.size <= 4

// For a recording of five cores.
fn Wish.offer(self) -> Offer {
  cores = [5, 5, 6, 7, 10, 16, 999, 1000][@cores]
  disk = [100, 100, 101, 140, 250, 251, 700, 100_000][@disk]

  var settings = List<Text>()
  if @disk > 0 { settings.push("disk={F64(disk) / 100.0}") }
  if @memory > 0 { settings.push("memory={@memory}GB") }
  if @cores > 0 { settings.push("cores={cores}") }
  Offer { name: settings.join(","), cores, disk, memory: if @memory > 0 { @memory } else { none } }
}

test "the printed estimate is that of a plain model" (
  spells: Spells,
  interval: Choice,
  minimum: Choice,
  wishes: Wishes,
) with scenarios {
  interval_ms = intervals[interval]
  samples = uneven_samples(spells, interval_ms)
  min_phase = interval_ms * if minimum == 0 { 10 } else { minimum * 2 - 1 }
  option = if minimum == 0 { "" } else { " --min-phase {min_phase}ms" }
  offers = wishes.map(wish => wish.offer())
  file = older_file_of(samples, 5, interval_ms, tail: "")

  with_tool(() => {
    machines = offers.map(offer => "--machine {offer.name}").join(" ")
    printed = output_of("estimate cone {machines}{option}", file)
    reported = output_of("report cone{option}", file)
    expect_estimate(printed, reported, samples, min_phase, 5, offers)
  })
}
