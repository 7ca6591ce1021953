# Chapters of a Long Run

`chapters` watches a silent program on Linux, and divides its run into phases: reading, single-threaded work, parallel work, writing and unexplained waiting. It prints a timeline, and optimistic bounds on what more cores or a faster disk could save. It samples /proc for the program and all of its descendants, so the program needs no changes.

## Running it
Build it with `stet release -o out/chapters`, and put out/ on your PATH.

    chapters run -o cone.jsonl ./solver cone.mesh       # start it, and report when it ends
    chapters attach "$(pgrep -n solver)" -o late.jsonl  # or watch one of yours that's running
    chapters report cone.jsonl --min-phase 2m --factor 1.5 --factor 8
    chapters report cone.jsonl --from 2h --to 2h15m
    chapters estimate cone.jsonl --machine cores=8 --machine cores=16,disk=2.5,memory=32GB

`report` and `estimate` also work on a recording that's still being made, or was cut short.

| Option | Meaning | Default |
|-|-|-|
| `--interval` | the time between samples, from 50ms to 24h | 1s |
| `--min-phase` | the minimum phase length | 10 intervals |
| `--factor` | how many times the cores, or the disk's speed, to give a bound for. Not for `estimate` | 2 and 4 |
| `--from`, `--to` | the part of the run to report on, each as a time since its start, from 0s to a year. Only for `report` | no limit |
| `--machine` | a machine for `estimate`, which needs at least one | |

`run` reports on standard error, and exits with the program's code, or with 126 or 127 if it can't be started. Otherwise 1 is a failure of the tool's own, and 2 is a wrong command line.

### Stopping the tool
SIGTERM or SIGHUP to the tool finishes the recording, prints the report and leaves the program running.

When a terminal's own command ends, as in `tmux new -d "chapters run …"`, Linux hangs up on whatever is still running there. So if the tool is that command, or a part of it, it stays after its report until the program has ended. The program keeps its terminal, typed input and Ctrl-C.

**Nothing can survive SIGKILL to a terminal's own command,** nor a crash of it. To be safe from those too, have something else hold the terminal open, or start the solver by itself and attach from elsewhere:

    tmux new -d "trap : INT QUIT; chapters run -o cone.jsonl ./solver cone.mesh; while :; do sleep 1h; done"

    tmux new -d "./solver cone.mesh"
    chapters attach "$(pgrep -n solver)" -o cone.jsonl

With the first, close the session yourself once the solver is done.

## Reading the report
```
sh solver
Started 2027-01-07T21:18:59Z, and exited with code 0 after 0:00:13.5.
Sampled every 250ms. The minimum phase length is 1.5s.

phase   |RRRRRRRRRRRSSSSSSSSSSSSSSSSPPPPPPPPPPP..........WWWWWWWWWWWW| 0:00:13.5
cores   |▁▁▁▁▁▁▁▁▁▁▁▂▃▃▃▃▃▁  ▁▃▃▃▃▃▆█████████▇▆▃          ▁▁▁▁▁▁▁▁▁▁▁| 3.0
threads |▁▁▁▁▁▁▁▁▁▁▁▂▃▃▃▃▃▁  ▁▃▃▃▃▃▆█████████▇▆▃          ▁▁▁▁▁▁▁▁▁▁▁| 3.0
memory  |▃▃▄▄▄▄▄▃▃▄▃▃▃▃▃▃▂▂▂▂▃▃▃▃▃▅██████████▅▂▂▂▂▂▂▂▂▂▂▂▂▃▄▃▃▃▄▄▄▄▄▂| 16.6 MB
read    |▇███▇▅▇▇▆▆▇▄                                                | 2.5 GB/s
written |                                                ▁▄▆▇▇▆▆▇██▇▆| 2.9 GB/s
R reading, S single-threaded work, P parallel work, W writing, . unexplained waiting, ? gap

     from     length  phase                 cores  threads   memory     read  written
0:00:00.0  0:00:02.5  reading                 0.4      0.4   7.5 MB   5.5 GB      0 B
0:00:02.5  0:00:03.5  single-threaded work    0.9      0.9  16.6 MB      0 B      0 B
0:00:06.0  0:00:02.5  parallel work           2.9      2.9  16.6 MB      0 B      0 B
0:00:08.6  0:00:02.3  unexplained waiting     0.0      0.0   3.6 MB      0 B      0 B
0:00:10.8  0:00:02.7  writing                 0.4      0.4   7.6 MB  36.9 kB   6.1 GB

Most that could be saved  2x                 4x                 no limit
by more cores             0:00:01.3 (9.3%)   0:00:01.9 (14.0%)  0:00:02.5 (18.7%)
by a faster disk          0:00:02.6 (19.2%)  0:00:03.9 (28.9%)  0:00:05.2 (38.5%)

A faster disk could save the most, if the transfers wait for nothing else.
0:00:02.5 (18.7%) of parallel work didn't fill 4 cores. Try more threads first.
```
`cores` is the average number of busy cores, and `threads` adds the threads that were waiting for one. In the table, `memory` is the peak. The number beside a bar chart is its full height.

A column of the `phase` row gets the letter whose phases together fill the most of it, and gaps of both kinds count together as `?`. On a tie, the letter that comes first in the column wins.

The bounds assume perfect scaling, so expect to save less. More cores get credit for every sample of parallel work in any phase, whatever the phase's label. If bursts inside other phases make up 1% of the run or more, the report gives their time. A faster disk gets credit for samples, in any phase, that show a wait for storage. A sample can count for both, so don't add the two. Neither gets credit for a gap, including a stretch that's too brief to label.

A wait for a flush, such as a long fsync after heavy writing, is writing, and a faster disk gets credit for it. The counters don't say what a thread is waiting for, so slow reading (under 1 MB/s) straight after heavy writing can pass for a flush. A flush also ends at the first sample that catches no thread in uninterruptible sleep, so the rest of a real one can still show as reading or waiting.

Nothing finer than a sample is seen. Each sample gets one activity, so a change can be measured up to an interval too long or too short at each end. Keep `--min-phase` at several intervals.

Work that alternates within one sample is judged by that sample's average, which can credit cores with too little as well as too much. A sample that averages 1.5 threads is credited in full, with its single-threaded moments, and one that averages less isn't credited at all, despite its parallel ones. A shorter `--interval` tells more of them apart.

Record on a quiet machine if you can. When cores are scarce, threads that only take turns at a lock wait for one too, and can pass for parallel work. The counters can't tell them from a parallel solver on one core, so they're still credited. If parallel work on fewer than 1.5 busy cores makes up 1% of the run or more, the report gives its time, and says that it "may only be threads that take turns". Then record again with cores to spare, where only real parallel work keeps more of them busy.

On a very busy machine the opposite can happen too: parallel threads that wait longer than an interval for a core can pass for single-threaded work. And a solver with many hundreds of busy threads can keep the tool itself waiting, which leaves gaps. A longer `--interval` helps with both.

Short-lived workers can be missed, and the report gives no warning. Linux keeps no totals for those whose parent ignores SIGCHLD, or that are orphaned under `attach` before a sample sees them, so their work can look like unexplained waiting. Threads that end between samples leave no record of their wait for a core, so on too few cores they can look single-threaded.

Only root sees the last sample's traffic. For anyone else, a result that's written in the run's last interval is missing from `written`.

NOTES.md lists the known limits.

## Looking at one part of a run
To see a long run in more detail, or to leave out the gap before a late `attach`, give `report` `--from`, `--to` or both. They're written like `--min-phase`, and `--to` has to be later than `--from`. A time past the recording's end is fine.

The part is the samples, and the gaps in sampling, that lie wholly between the two times. One that begins at `--from`, or ends at `--to`, is inside. Nothing is split, so the heading gets a fourth line with the part's real ends:

    Below, the run is only the part from 2:00:00.4 to 2:14:59.6.

If the part is empty, that line is "No samples lie wholly in that part.", nothing follows, and the exit code is 0. A damaged line gets the recording refused even if it's outside the part. But a zero byte is taken for a power cut, so the recording breaks off there, and nothing after it is checked or reported.

The part is reported as a run of its own. Its phases are found afresh, so what's left of one at either end can join its neighbor, or be too brief to label. The chart, the bounds, the shares, the verdict and the remarks go by the part alone, while the `from` column still counts from the real start. Each sample keeps the activity that it has in the whole run, so a flush is still writing if the part begins partway through it.

## Estimating the run on other machines
The report's two bounds can't be added, so `estimate` works out whole machines. Each `--machine` gives one or more of these, once, in any order, with commas between them.

| Part | Meaning | If it's left out |
|-|-|-|
| `cores=16` | a whole number, from the recording's cores to 1000000. The core factor is this divided by the recording's cores | the same cores |
| `disk=2.5` | the disk factor, which is how many times as fast it is, from 1 to 1000000 with up to two decimal places | the same disk |
| `memory=32GB` | whole gigabytes of 10^9 bytes, from 1GB to 1000000GB | enough |

**The recording's cores** are the program's. Each parallel sample counts the cores that were allowed to the threads that worked in it, taken together, as by `taskset` or a cpuset. The count that held for the most time is used, and the larger on a tie. With no such count, or in a recording from an older version, it's how many the tool itself could use. Estimates, refused machines and the remark on cores that weren't filled all go by this number, and a part uses the whole recording's. Processor quotas, such as `docker --cpus` or systemd's `CPUQuota`, aren't seen.

This is for four threads that were recorded on two cores.
```
solver
Started 2027-01-01T00:00:00Z, and exited with code 0 after 0:01:20.0.
Sampled every 1s. The minimum phase length is 10s.

Time spent                  recorded    cores=8  cores=16,disk=2.5,memory=32GB
reading                    0:00:10.0  0:00:10.0                      0:00:04.0
single-threaded work       0:00:10.0  0:00:10.0                      0:00:10.0
parallel work              0:00:40.0  0:00:10.0                      0:00:05.0
writing                    0:00:10.0  0:00:10.0                      0:00:04.0
unexplained waiting        0:00:10.0  0:00:10.0                      0:00:10.0
gaps                       0:00:00.0  0:00:00.0                      0:00:00.0
run with more threads      0:01:20.0  0:00:50.0                      0:00:33.0
run with the same threads  0:01:20.0  0:01:00.0                      0:00:48.0

With more threads, cores=16,disk=2.5,memory=32GB could save the most: 0:00:47.0 (58.8%).
With the same threads, cores=16,disk=2.5,memory=32GB could save the most: 0:00:32.0 (40.0%).
```
A sample that the report credits to more cores has its length divided by the core factor, and one that it credits to the disk, by the disk factor. One that's credited to both is divided by the larger only. All other time keeps its length. The first six rows show the run with more threads. A sample in a phase counts under its own activity, whatever the phase's label, and `gaps` is the time that wasn't sampled or was too brief to label.

- **The run with more threads** assumes that the program gets more threads in step with the cores, and scales perfectly. It's optimistic, like the report's bounds.
- **The run with the same threads** assumes that you move the program as it is. More cores then only help threads that were waiting for one, so a sample's core factor is at most its active threads divided by its busy cores. Two threads that had a core each gain nothing. This is an estimate and no bound, since the real run can be shorter as well as longer: three threads on two cores gave 20.0 seconds for four cores, and really took 18.0.

For each run, the shortest wins, and of those that print alike, the first given. It's named if it saves 1% of the recorded run or more. A machine with less memory than any sample used keeps its column, but can't win, and a line says that it's passed over. More memory never shortens a run. The report's remarks come last.

"None of these could save 1% of the run" leaves out the machines that are passed over, so one of those may save much more. And only the winner's saving is held to 1%: if the first of two runs that print alike saves just under 1% and the second just over, neither is named.

The run with more threads is exact to a millisecond. The other times may be off by 10 ms before they're rounded for printing.

## What's proved
The proofs take a recording as given. They hold for any samples, but don't show that those are true to what the program did. And they don't rule out a crash.

**Labels and phases**
- Each sample gets its activity by the rules in NOTES.md.
- Every sample of a flush is writing. A flush never reaches across a gap, and never takes in a sample of single-threaded or parallel work.
- Phases and gaps cover the run from its start to its last sample, without overlap. Each sample is in exactly one.
- Every phase holds at least the minimum phase length of its own activity, so one shorter burst can't be padded into a phase. Several that are close together can add up to one.
- No phase includes unsampled time.
- Only a whole stretch of unbroken sampling can be too brief to label, and only if no activity in it adds up to the minimum.
- The minimum is ten of the recording's intervals, or else `--min-phase` rounded up to a millisecond.

**Bounds**
- With no limit, the bound for more cores is exactly the time of the samples in phases that had 1.5 active threads or more. It never includes a single-threaded or waiting sample, or a gap.
- With no limit, the bound for a faster disk is exactly the time of the samples in phases that show a wait for storage, as NOTES.md defines it. Every sample of a flush shows one. The bound never includes a gap, or a sample with no traffic and no thread in uninterruptible sleep.
- With N times the cores or the disk's speed, the bound is that time less 1/N of it, rounded up to a millisecond.
- The minimum phase length can only change a bound by making time too brief to label. That can't happen if the run was sampled throughout, and some activity adds up to the minimum.

**The report.** These are proved of the numbers, before they're rounded and laid out.
- The table has a row for each phase and gap, with its start, its length and its label. A sampled one also has its peak memory and its total traffic.
- Each bound is in its own upgrade's row, in the order of the factors.
- The verdict names one upgrade exactly when that has the larger bound, and could save 1% of the run.
- No remark on parallel work, such as the one on cores that weren't filled, gives more time than the bound for more cores with no limit. Which samples each one counts is only tested.

**Parts**
- A part is exactly the samples and gaps that lie wholly between the two times, each with the activity that it has in the whole run. With neither time, it's the whole run.
- Its phases and gaps cover exactly the part, without overlap, and the report's table, bounds and verdict are made from those.
- No bound is more than the time of the samples inside the part that its upgrade could help, nor more than the time from `--from` to `--to`.

**Estimates.** The time that a machine saves is proved, but not the table that's made from it.
- The recording's cores are chosen from its parallel samples' counts by the rule above, and each machine's core factor goes by them. Taking those counts, and that the remark goes by the same number, is only tested.
- With more threads, the saving is exactly what dividing each credited sample by its factor gives, rounded up to a millisecond. That holds for the run, and for each activity.
- No machine shortens a gap or unexplained waiting, and cores alone shorten only parallel work.
- With more threads, one upgrade alone saves exactly the report's bound for its factor. Both together save at least as much as either alone, and at most the sum.
- The same threads never save more than more threads do, nor less than nothing.
- The verdicts choose from exactly the machines that have as much memory as every sample shows. A peak between two samples isn't seen.

**Recording**
- Counters that are read a little late can make one thread look like parallel work. Given how long they could cover, the correction always cuts such a sample down to one busy thread, and changes nothing else. Working out that time, and applying the correction to each sample, is only tested.
- Once a write to the recording fails, no more is written. That's proved of the step that saves each line. That nothing else writes to the file, or forgets the failure, is only tested.
- The tool makes no call to send the program a signal. That watching never ends the program in some other way is only tested.
- The tool only opens for writing, or removes, a file that it has just created.

## What's only tested
- Reading /proc, telling the program's processes from others, and noticing gaps in sampling.
- That work is counted once, and in the right sample, which is compared with a model of Linux's accounts.
- That an orphan is reaped when it ends, and not at the next sample.
- That a recording reads back, even if it was cut short by a kill, a disk fault or a power cut.
- That the program keeps its streams and its exit code, and outlives the tool's being killed or its disk filling. On a terminal, that's tested under tmux.
- Where the boundaries fall, that a steady activity of the minimum length always gets a phase, and that a brief change of level within one activity never does.
- Reading the options, including `--from` and `--to`, the `cores` and `threads` columns, the remarks, the chart, the headings with their line on a part, the formatting of numbers and tables, and that the report is printed.
- Reading a machine, the cells of an estimate's table, the machine and the saving that each verdict names, the lines for machines that are passed over, and that the run with the same threads is within 10 ms.

Generated recordings go through the whole `report` command, in full and in parts, and through `estimate`, and their tables, verdicts and remarks are compared with a plain model's. Generated charts are checked a millisecond at a time, and generated threads and orphans go through the recorder. The scripts in test/ run real workloads, reports on a week's worth of samples and on a part of it, and an estimate on a million.

A recording's lines are checked as it's read, for their ranges and their order. Missing lines aren't noticed. A zero byte is taken for a power cut, so the recording breaks off there, and the rest is neither checked nor reported.
