import ./sketches { run_of }

test "the chart shows the phases above the measures, to scale" {
  whole = run_of("RRRRMMMMPPPP??QQQQWWWW")
  expect draw(whole, timeline.divide(whole, 3000), 11) == """
    phase   |RRSSPP?PPWW| 0:00:22.0
    cores   |  ▂▂▄▄?██  | 4.0
    threads |  ▂▂▄▄?██  | 4.0
    memory  |  ██  ?    | 2.0 GB
    read    |██    ?    | 50.0 MB/s
    written |      ?  ██| 30.0 MB/s
    R reading, S single-threaded work, P parallel work, W writing, . unexplained waiting, ? gap

    """
}
