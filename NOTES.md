# Notes

## Rules that must always hold
1. Phases and sampling gaps cover the whole run, and never overlap.
2. A change shorter than the minimum phase length never becomes its own phase.
3. Extra cores are never credited with a single-threaded or waiting sample, or with a gap. This goes by each sample's own activity, and not by its phase's label.
4. Time that wasn't sampled is never labeled, and no hardware is credited with it.
5. Work is counted once, however the solver's processes come and go.
6. Watching never costs me the run: the solver goes on whatever happens to this tool, and never waits for the next sample. The one exception is SIGKILL or a crash where the tool is its terminal's own command.
7. An earlier recording is never overwritten, and one that was cut short can still be read.
8. With no limit on cores, the bound is exactly the time of the parallel samples in phases. So the minimum phase length never changes it, while no time is too brief to label.
9. Every sample of a flush is writing, and counts toward the bound for a faster disk when it's in a phase.
10. A flush never reaches across a gap, and never takes in a sample of single-threaded or parallel work.
11. In an estimate, no machine shortens a gap or unexplained waiting, and cores alone shorten only parallel work.
12. With more threads, one upgrade alone saves exactly the report's bound for its factor. Both together save at least the larger bound, and at most their sum.
13. The run with the same threads is never shorter than the run with more, nor longer than the recorded one.
14. With `--from` or `--to`, the table's rows cover exactly the part, without overlap, and no hardware is credited with time outside it.
15. The remark on cores that weren't filled never gives more time than the bound for more cores with no limit.

## Other rules
- A flush can follow any sample that writes 20 MB/s or more, and more than it reads, whatever that sample's activity. It goes on through each next sample that has a thread in uninterruptible sleep, fewer than 0.5 active threads, and reads of less than 1 MB/s. The first other sample ends it, and so does a gap in sampling.
- Outside a flush, a sample's activity is the first of these that fits. Reading or writing goes by the larger traffic.
  1. 1.5 active threads or more: parallel work.
  2. 20 MB/s of traffic or more: reading or writing.
  3. 0.5 active threads or more: single-threaded work.
  4. 100 kB/s or more, or any traffic with a thread in uninterruptible sleep: reading or writing.
  5. A thread in uninterruptible sleep straight after reading or writing: more of the same.
  6. Otherwise, unexplained waiting.
- Processor time is exact to a millisecond for threads that are there at the sample. The work of those that have ended is only known in ticks of 10 ms, so up to 40 ms of it for each process can fall in a later sample.
- A sample that only looks parallel because of when its counters were read counts as one busy thread. That's one whose active time is no more than 20 ms over the time from the start of the reading before to the end of its own, as with a last sample of a few milliseconds. The excess isn't reported.
- Only traffic to and from storage counts, and not pipes, sockets or reads from the cache. Bytes count as written once they're handed to Linux, even if their file is deleted before they reach the disk. A thread that spins is working. Memory that processes share is counted for each.
- A sample shows a wait for storage if it's reading or writing with fewer than 0.9 active threads, or if a thread is in uninterruptible sleep during a transfer or any traffic.
- A brief change joins the phase around it, or the earlier of two. Activities that alternate quickly make one phase, of the one that takes most of the time.
- A run, or a stretch between gaps, in which no activity adds up to the minimum phase length is a gap, "too brief to label". No hardware is credited with it.
- One activity begins a new phase when a measure steps up or down by 1.5 times within two samples. Every sample for the minimum length on one side has to be that far from every sample on the other. The step also has to be 0.75 cores or threads, 100 MB or 10 MB/s.
- Samples more than three intervals apart have a gap between them. The time before `attach` is a gap, and so is the time after the last sample if the process was gone before another. What's used during a gap isn't reported.
- The run ends when the named process does, even if it leaves descendants running.
- Only the named process and its descendants count, and not a job that the tool inherits from its shell. But under `run`, a process that such a job starts and orphans within one interval is taken for the program's.
- Under `run`, the tool adopts the program's orphans, and reaps each as soon as it ends. Its work goes into the next sample, which comes no sooner for that.
- Under `run`, Ctrl-C is left to the program. SIGTERM or SIGHUP to the tool stops the watching, prints the report and leaves the program running. Under `attach`, Ctrl-C does that too.
- The tool then stays until the program ends, if it has a terminal and is in the process group of that terminal's own command. So under `run`, a shell or a script around the tool counts as that command, and can't stop the tool and go on before the program ends. Under `attach`, it only stays if it's that command itself, and the program is on its terminal. Its exit code is the same as if it had left at once.
- Where it would stay, any other signal that would end it stops the watching instead, if it can be caught. Closing the terminal stops the watching too, and if the tool itself is the terminal's command, the program runs on.
- If the recording can't be written partway through, sampling goes on and the report is complete. The exit code is then 1, unless the program's own isn't 0.
- A recording holds the program's command line. The program gets every environment variable except those that begin with STET_. It starts with the default for SIGPIPE, SIGCHLD and SIGXFSZ, even if the tool's caller ignored them. A script needs a `#!` line.
- Linux keeps no trace of what a process did after its last sample if nobody in the run reaps it, and only shows root the traffic of one that has exited. Up to an interval of either can be missed. If such a process goes in the same interval as its parent ends or reaps another, it can be mistaken for one that was reaped, and that sample's totals are then off by the difference.
- The report only remarks on what affects 1% of the run or more. The cores that it says weren't filled are the recording's, as README.md defines them.
- For that remark, each phase of parallel work is judged by its parallel samples alone. If their active threads, averaged over their time, are under three quarters of the cores, it counts those samples' time. It counts nothing else.
- A remark gives the time of the parallel samples, in phases of any label, that had fewer than 1.5 busy cores. It comes after the one on bursts, and before the one on time that wasn't sampled.

### A recording's cores
- A thread worked in a sample if it had any processor time there, however little. Its cores are those that it's allowed at the sample's end, less any that are offline.
- Every parallel sample with a count has a say, even in time that's too brief to label. So the minimum phase length doesn't change the number, but a recording that's still being made can.

### Parts of a run
- The part is the samples, and the gaps in sampling, that lie wholly between `--from` and `--to`. Its phases, chart, bounds, shares, verdict and remarks go by the part alone, but each sample keeps the activity that it has in the whole run.
- The two times aren't rounded to a millisecond, so `--from 1.0001s` leaves out a sample that begins at 1s.
- `--to 0s` by itself is an empty part, and not a wrong command line. Any part of a recording with no samples is empty too. A part that holds only a gap isn't, and gets a report.
- Two gaps that were recorded one after the other make one row, but each is in or out of the part by itself.
- Both options come after the word `report`.

### Estimates
- A sample that the report credits to more cores has its length divided by the core factor, one that it credits to the disk by the disk factor, and one that it credits to both by the larger. The run with more threads is the exact sum, rounded down to a millisecond. Other times may be off by 10 ms before they're printed.
- With the same threads, a sample's core factor is at most its active threads divided by its busy cores, unless it has no processor time. That cap comes before the choice of the larger factor.
- A machine's `cores` and `memory` are plain digits, with no sign or point, and `GB` is in capitals. There are no spaces or empty parts.
- A machine's form is checked before the recording is read, and its cores against the recording's afterward, even if that has no samples.
- The shortest run wins, and of those that print alike, the first given. The saving that's printed, and held to 1% of the recorded run, is that machine's own, in milliseconds. So "none of these could save 1% of the run" can stand beside a column that does.
- A machine's memory is compared in bytes with that of every sample, even in time that's too brief to label. The peak is printed as in the report, so 8GB can be passed over for a run that "used 8.0 GB".

## Known limits
- Threads that wait for a core count as active, so that real parallel work on too few cores is credited. Threads that take turns at a lock wait too, and the counters can't tell the two apart.
- Slow reading straight after heavy writing can pass for a flush. And a sample that catches the flushing thread on a processor ends the flush, though the fsync goes on.
- A sample is judged by its average. One that mixes parallel and single-threaded work is credited in full from 1.5 threads, and below that not at all.
- There's no warning that short-lived workers may have been missed. Linux keeps no totals for them if their parent ignores SIGCHLD, or if under `attach` they're orphaned before a sample sees them. Threads that end between samples leave no record of their wait for a core.
- A change of level that's gradual, or has a dip near it, begins no phase. The bounds are the same either way.
- Nor does a step with exactly the minimum length on both sides, and no more.
- Parallel threads that wait longer than an interval for a core can be called single-threaded, and lose their credit for more cores. Linux only adds a wait when it ends, and a sample counts no more of it than its own length.
- A wait for an asynchronous read shows no thread in uninterruptible sleep, so under 20 MB/s it can get no credit for a faster disk.
- With many hundreds of busy threads, the tool can wait so long for a core that much of the run, or all of it, is a gap. The report doesn't say why.
- A machine's memory can be judged wrongly either way. A peak between two samples isn't seen, and memory that processes share is counted for each.
- A zero byte hides the rest of a recording, even if whole lines follow it. The report only says that it breaks off there.
- Lines that are deleted from a recording aren't noticed. The next sample is spread over their time, which can then look like unexplained waiting.
- A recording that's emptied or added to while it's being made brings no warning until it's read.
- Only root sees the last sample's traffic.
- An orphan that ends while the tool is stopped, or is reading or saving a sample, isn't reaped until that's over. Reading takes about 20 ms for each thousand threads, and longer if the tool has to wait for a core.
- The tool can't catch SIGKILL or the signals of a crash, such as SIGABRT. Nor does it stay for a container or a service that ends every process when its main one goes, or for a launcher that gives it a process group of its own and ends with it.
- After the tool is stopped at an interactive shell, the shell takes the terminal back. The program runs on, without typed input or Ctrl-C.
- Processor quotas aren't seen. Nor are the cores of a thread that ends between samples, unless it was an orphan's main thread or the sample before had read them. A kernel that keeps no times for each thread gives no counts at all.
