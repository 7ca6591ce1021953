import ./sketches { recording_of, run_of }

// On a recording of four cores.
fn candidates_of(names: [Str]) -> List<Candidate> {
  names.map(name => {
    machine = machines.parse(name)
    Candidate { machine, speedup: Speedup(machine, 4) }
  })
}

test "the table has a column for each machine, and counts both kinds of gap" {
  chapters = timeline.divide(run_of("RRRSSSQSSS?QQ?QQQ..."), 3000)
  expect time_table(chapters, 20_000, candidates_of(["disk=3,cores=8", "disk=2"])) == """
    Time spent                  recorded  disk=3,cores=8     disk=2
    reading                    0:00:03.0       0:00:01.0  0:00:01.5
    single-threaded work       0:00:06.0       0:00:06.0  0:00:06.0
    parallel work              0:00:04.0       0:00:02.0  0:00:04.0
    writing                    0:00:00.0       0:00:00.0  0:00:00.0
    unexplained waiting        0:00:03.0       0:00:03.0  0:00:03.0
    gaps                       0:00:04.0       0:00:04.0  0:00:04.0
    run with more threads      0:00:20.0       0:00:16.0  0:00:18.5
    run with the same threads  0:00:20.0       0:00:18.0  0:00:18.5

    """
}
