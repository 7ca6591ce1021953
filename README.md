# Chapters of a Long Run

`chapters` is for engineers whose program runs for hours on Linux and prints nothing. It divides the run into phases of reading, single-threaded work, parallel work, writing and unexplained waiting. Then it says how much time more cores or a faster disk could save. It samples /proc for the program and all of its descendants, so the program needs no changes.

## A first run
Run these commands at the top of a fresh checkout. They build the tool, record a stand-in solver for eight seconds, report on the recording, and estimate the run on two other machines.
```sh
stet build -o tmp/chapters

cat > tmp/solver <<'END'
compute() { timeout 3 sh -c 'while :; do :; done'; }
compute
sleep 2
compute & compute & compute & compute & wait
END

rm -f tmp/demo.jsonl
tmp/chapters run -o tmp/demo.jsonl --interval 100ms sh tmp/solver
tmp/chapters report tmp/demo.jsonl
tmp/chapters estimate tmp/demo.jsonl --machine cores=$((2 * $(nproc))) --machine disk=4
```
Your figures will vary with your machine, and from run to run. On four cores, `run` and `report` both printed this.
```
sh tmp/solver
Started 2027-01-08T08:40:59Z, and exited with code 0 after 0:00:08.0.
Sampled every 100ms. The minimum phase length is 1s.

phase   |SSSSSSSSSSSSSSSSSSSSSSS..............PPPPPPPPPPPPPPPPPPPPPPP| 0:00:08.0
cores   |▂▂▂▂▂▂▂▂▂▂▂▂▂▂▂▂▂▂▂▂▂▂▁              ▄██████████████████████| 4.0
threads |▂▂▂▂▂▂▂▂▂▂▂▂▂▂▂▂▂▂▂▂▂▂▁              ▄██████████████████████| 4.0
memory  |▂▂▂▂▂▂▂▂▂▂▂▂▂▂▂▂▂▂▂▂▂▂▂▂▂▂▂▂▂▂▂▂▂▂▂▂▂▅█████████████████████▅| 18.7 MB
read    |█                     ▃              ▁▁                     | 200.8 kB/s
written |                                                            | 0 B/s
R reading, S single-threaded work, P parallel work, W writing, . unexplained waiting, ? gap

     from     length  phase                 cores  threads   memory     read  written
0:00:00.0  0:00:03.1  single-threaded work    1.0      1.0   5.4 MB  65.5 kB      0 B
0:00:03.1  0:00:01.9  unexplained waiting     0.0      0.0   3.6 MB      0 B      0 B
0:00:05.0  0:00:03.0  parallel work           3.9      4.0  18.7 MB   4.1 kB      0 B

Most that could be saved  2x                 4x                 no limit
by more cores             0:00:01.5 (18.8%)  0:00:02.3 (28.2%)  0:00:03.0 (37.6%)
by a faster disk          0:00:00.1 (0.6%)   0:00:00.1 (1.0%)   0:00:00.1 (1.3%)

More cores could save the most, if the parallel work scales perfectly.
```
Below the same heading, `estimate` printed this.
```
Time spent                  recorded    cores=8     disk=4
reading                    0:00:00.1  0:00:00.1  0:00:00.0
single-threaded work       0:00:03.0  0:00:03.0  0:00:03.0
parallel work              0:00:03.0  0:00:01.5  0:00:03.0
writing                    0:00:00.0  0:00:00.0  0:00:00.0
unexplained waiting        0:00:01.9  0:00:01.9  0:00:01.9
gaps                       0:00:00.0  0:00:00.0  0:00:00.0
run with more threads      0:00:08.0  0:00:06.5  0:00:07.9
run with the same threads  0:00:08.0  0:00:08.0  0:00:07.9

With more threads, cores=8 could save the most: 0:00:01.5 (18.8%).
With the same threads, none of these could save 1% of the run.
```

## Recording your own program
To install the tool, build it with `stet release -o out/chapters`, and put out/ on your PATH. It can start your program, or attach to one of yours that's running. The recording has to be a new file.

    chapters run -o cone.jsonl ./solver cone.mesh
    chapters attach "$(pgrep -n solver)" -o late.jsonl

| Option | Meaning | Default |
|-|-|-|
| `--interval` | the time between samples, from 50ms to 24h | 1s |
| `--min-phase` | the minimum phase length | 10 intervals |
| `--factor` | how many times the cores, or the disk's speed, to give a bound for. It can be repeated, and isn't for `estimate` | 2 and 4 |

`run` reports on standard error, and exits with the program's code, or with 126 or 127 if the program can't be started. Otherwise 1 is a failure of the tool's own, and 2 is a wrong command line.

### Stopping the tool
SIGTERM or SIGHUP to the tool finishes the recording, prints the report and leaves the program running. Ctrl-C does that too under `attach`, and under `run` it's left to the program.

When a terminal's own command ends, as in `tmux new -d "chapters run …"`, Linux hangs up on whatever is still running there. So if the tool is that command, it stays after its report until the program has ended. The program keeps its terminal, typed input and Ctrl-C.

### Warning: SIGKILL can kill your program
**If the tool is its terminal's own command, or that command ends when the tool does, the program can't survive SIGKILL to the tool.** Nor can it survive a crash of the tool, as by SIGABRT. To be safe, have something else hold the terminal open, and close the session yourself afterward.

    tmux new -d "trap : INT QUIT; chapters run -o cone.jsonl ./solver cone.mesh; while :; do sleep 1h; done"

Or start the program by itself, and attach from another terminal.

## Reading the report
`cores` is the average number of busy cores, and `threads` adds the threads that were waiting for one. In the table, `memory` is the peak. The number beside a bar chart is its full height. A gap is time that wasn't sampled, or a stretch that's too brief to label, since no activity in it adds up to the minimum phase length.

The bounds assume perfect scaling, so expect to save less. More cores get credit for each sample of parallel work, and a faster disk for each sample that shows a wait for storage, in a phase of any label. A sample can count for both, so don't add the two bounds. The report ends with its verdict, and remarks on anything that qualifies it.

To report on one part of a run, give `--from`, `--to` or both. Each is a time since the run's start, from 0s to a year.

    chapters report cone.jsonl --from 2h --to 2h15m

The part is reported as a run of its own, though the `from` column still counts from the real start. Both `report` and `estimate` work on a recording that's still being made, or was cut short.

## Estimating the run on other machines
`estimate` compares whole machines. Each `--machine` gives one or more of these settings, with commas between them, as in `cores=16,disk=2.5,memory=32GB`.

| Setting | Meaning | If it's left out |
|-|-|-|
| `cores=16` | a whole number, from the cores that the program was allowed when it was recorded to 1000000 | the same cores |
| `disk=2.5` | how many times as fast the disk is, from 1 to 1000000 with up to two decimal places | the same disk |
| `memory=32GB` | whole gigabytes of 10^9 bytes, from 1GB to 1000000GB | enough |

The **run with more threads** assumes that the program gets more threads in step with the cores, and scales perfectly. The rows above it show that run by activity. The **run with the same threads** assumes that you move the program as it is, so more cores only help threads that were waiting for one. A machine with too little memory keeps its column, but is passed over in the verdicts.

[NOTES.md](NOTES.md) has the exact rules for labels, remarks, parts and estimates.

## What's proved
The proofs hold for any samples, but they don't show that the samples are true to what the program did. Nor do they rule out a crash.

**Phases**
- Each sample gets its activity by the rules in NOTES.md, including those for a flush.
- Phases and gaps cover the run up to its last sample, and each sample is in exactly one of them.
- Every phase holds at least the minimum phase length of its own activity, and no unsampled time. Several brief bursts can add up to one.
- Only a whole stretch of unbroken sampling can be too brief to label, and only if no activity in it adds up to the minimum.
- The minimum is ten of the recording's intervals, or else `--min-phase` rounded up to a millisecond.

**Reports,** before their numbers are rounded and laid out
- With no limit, the bound for more cores is exactly the time of the samples in phases that had 1.5 active threads or more. The bound for a faster disk is that of those that show a wait for storage, as every sample of a flush does. With a factor of N, a bound is that time less 1/N of it, rounded up to a millisecond.
- No bound includes a gap. Cores never get credit for single-threaded work or waiting, nor the disk for a sample with no traffic and no thread in uninterruptible sleep.
- The minimum phase length can only change a bound by making time too brief to label.
- Each phase and gap has a row with its start, length and label, and with its peak memory and total traffic if it was sampled. Each bound is in the right row and column.
- The verdict names one upgrade exactly when that has the larger bound, and could save 1% of the run.
- No remark on parallel work gives more time than the bound for more cores with no limit.
- A part is exactly the samples and gaps between the two times, with the activities that they have in the whole run. Its table covers just those, and no bound counts time outside it.

**Estimates,** but not the table that's made from them
- The recording's cores are chosen from its samples' counts by the rule in NOTES.md, and each machine is compared with them.
- With more threads, the saving on the run and on each activity is exact to a millisecond. One upgrade alone saves exactly the report's bound. Both together save at least as much as either, and at most the sum.
- No machine shortens a gap or unexplained waiting, and cores alone shorten only parallel work.
- The same threads never save more than more threads do, nor less than nothing.
- The verdicts choose from exactly the machines that have as much memory as every sample shows.

**Recording**
- Given how long late counters could cover, the correction for them always cuts a falsely parallel sample down to one busy thread, and changes nothing else.
- The step that saves a line writes nothing once a write has failed.
- The tool makes no call to send the program a signal.
- It only opens for writing, or removes, a file that it has just created.

## What's only tested
- Taking samples is only tested. That includes reading /proc, finding the program's processes, counting their work once and their cores, noticing gaps, and applying the correction for late counters.
- Tests show that the program keeps its streams and its exit code, that its orphans are reaped as they end, and that it outlives the tool's being killed or its disk filling.
- They show that nothing else writes to a recording after a failure, and that one reads back after a kill, a disk fault or a power cut.
- They check where the boundaries between phases fall, that a steady activity of the minimum length gets a phase, and that a brief change of level doesn't.
- Reading the options and machines is only tested, and so is all that's printed beyond the numbers above. That includes the chart, the `cores` and `threads` columns, what each remark counts, an estimate's table and winners, and its run with the same threads being within 10 ms.

Generated recordings go through `report` and `estimate`, and the answers are compared with a plain model's. The scripts in test/ run real workloads, and recordings of up to a million samples. They've only been run as root. To check everything, run `stet prove --thorough` and then `stet test --thorough --scripts`.

## Known limits
**Phases and bounds**
- A change can be measured up to an interval too long or too short at each end, so keep `--min-phase` at several intervals.
- A sample is judged by its average. One that mixes parallel and single-threaded work is credited in full from 1.5 threads, and below that not at all. A shorter `--interval` tells more of them apart.
- A change of level begins no phase if it's gradual, has a dip near it, or has exactly the minimum length on both sides and no more. The bounds are the same either way.
- Slow reading straight after heavy writing can pass for a flush. And a sample that catches the flushing thread on a processor ends the flush, so the rest can show as reading or waiting.
- A wait for an asynchronous read shows no blocked thread, so under 20 MB/s it can get no credit for a faster disk.

**Busy machines**
- When cores are scarce, threads that only take turns at a lock can pass for parallel work, and are credited. If a remark says so, record again with cores to spare.
- Parallel threads that wait longer than an interval for a core can pass for single-threaded work, and lose their credit. A longer `--interval` helps.
- Many hundreds of busy threads can keep the tool waiting, so that much or all of the run is a gap. The report doesn't say why. A longer `--interval` helps here too.

**Work that can be missed, with no warning**
- Linux keeps no totals for workers whose parent ignores SIGCHLD, or that are orphaned under `attach`. What they did since their last sample is lost, so short-lived ones look like waiting. If one goes in the same interval as its parent ends or reaps another, that sample's totals can be off too.
- Threads that end between samples leave no record of their wait for a core, so they can look single-threaded.
- Only root sees the traffic of a process that has exited, so anyone else misses what's written in its last interval.

**Estimates**
- The run with the same threads is no bound. Three threads on two cores gave 20.0 seconds for four cores, and really took 18.0.
- A machine's memory can be judged wrongly either way. A peak between two samples isn't seen, and memory that processes share is counted for each.
- Processor quotas, such as `docker --cpus`, aren't seen. Nor are the cores of a thread that ends between samples, unless it was an orphan's main thread or the sample before had read them. A kernel that keeps no times for each thread gives no counts of cores at all.

**Recordings**
- A zero byte is taken for a power cut, and hides the rest of the recording, even if whole lines follow. The report only says that it breaks off there.
- Deleted lines aren't noticed. The next sample is spread over their time, which can then look like waiting.
- A recording that's emptied or added to while it's being made brings no warning until it's read.

**The program that's watched** (see also the [warning on SIGKILL](#warning-sigkill-can-kill-your-program))
- The tool doesn't stay for a container or a service that ends every process when its main one goes, or for a launcher that gives it a process group of its own and ends with it.
- After the tool is stopped at an interactive shell, the program runs on without typed input or Ctrl-C.
- An orphan that ends while the tool is suspended, or is reading or saving a sample, isn't reaped until that's over. Reading takes about 20 ms for each thousand threads, and longer on a busy machine.
- Under `run`, if a job that the tool inherits from its shell starts and orphans a process within one interval, that's taken for the program's.
