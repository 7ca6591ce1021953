import ./sketches { run_of }
import ./usage

test "the chart shows the phases above the measures, to scale" {
  whole = run_of("RRRRMMMMPPPP??QQQQWWWW")
  expect draw(whole.slices, timeline.divide(whole.slices, 3000), 11) == """
    phase   |RRSSPP?PPWW| 0:00:22.0
    cores   |  ▂▂▄▄?██  | 4.0
    threads |  ▂▂▄▄?██  | 4.0
    memory  |  ██  ?    | 2.0 GB
    read    |██    ?    | 50.0 MB/s
    written |      ?  ██| 30.0 MB/s
    R reading, S single-threaded work, P parallel work, W writing, . unexplained waiting, ? gap

    """
}

test "a run of a few milliseconds has a column for each" {
  var whole = run.Run()
  whole.extend_to(3, usage.Usage { ..usage.idle, cpu_ms: 3 })
  expect draw(whole.slices, timeline.divide(whole.slices, 1), 60).lines()[..2]
    == ["phase   |SSS| 0:00:00.0", "cores   |███| 1.0"]
}

test "slices that begin partway through a run fill the chart" {
  later = run_of("RRRRRRRMMMM??PPPP").slices[7..]
  alone = run_of("MMMM??PPPP").slices
  expect draw(later, timeline.divide(later, 3000), 7)
    == draw(alone, timeline.divide(alone, 3000), 7)
}
