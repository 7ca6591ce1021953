# Notes

## Rules that must always hold
1. Phases and gaps cover the whole run, or exactly the part that `--from` and `--to` choose, and never overlap.
2. A change shorter than the minimum phase length never becomes its own phase.
3. Time that wasn't sampled is never labeled. In a report or an estimate, no hardware is credited with a gap, with unexplained waiting or with time outside the part.
4. Extra cores are credited with exactly the parallel samples in phases, by each sample's own activity and not its phase's label. So the minimum phase length never changes their bound while no time is too brief to label, and no remark on parallel work gives more time than that bound does with no limit.
5. Every sample of a flush is writing, and counts toward the bound for a faster disk when it's in a phase. A flush never reaches across a gap, and never takes in single-threaded or parallel work.
6. With more threads, one upgrade alone saves exactly the report's bound for its factor. Both together save at least the larger bound, and at most their sum.
7. The run with the same threads is never shorter than the run with more, nor longer than the recorded one.
8. Work is counted once, however the solver's processes come and go.
9. Watching never costs me the run: the solver goes on whatever happens to this tool, and never waits for the next sample. The one exception is SIGKILL or a crash where the tool is its terminal's own command.
10. An earlier recording is never overwritten, and one that was cut short can still be read.

## Other rules

### Watching
- The run ends when the named process does, even if it leaves descendants running. A job that the tool inherits from its shell doesn't count.
- Under `run`, the tool adopts the program's orphans, and reaps each as soon as it ends. Its work goes into the next sample, which comes no sooner for that.
- Under `run`, a shell or a script around the tool counts as the terminal's own command: the tool stays if it has a terminal and is in that command's process group. So such a script can't stop the tool and go on before the program ends. Under `attach`, the tool only stays if it's that command itself, and the program is on its terminal.
- Where the tool would stay, any other signal that would end it stops the watching instead, if it can be caught. Its exit code is the same as if it had left at once.
- Closing the terminal stops the watching, and if the tool itself is the terminal's command, the program runs on.
- The program gets every environment variable except those that begin with STET_. It starts with the default for SIGPIPE, SIGCHLD and SIGXFSZ, even if the tool's caller ignored them. A script needs a `#!` line.

### Recordings
- A recording holds the program's command line.
- If it can't be written partway through, or is removed or replaced, sampling goes on and the report is complete. There's a warning, and the exit code is 1 unless the program's own isn't 0.
- A line that's malformed, out of range or out of order gets the recording refused, even if it's outside the part that was asked for.

### Samples
- Samples more than three intervals apart have a gap between them. The time before `attach` is a gap, and so is the time after the last sample if the process was gone before another. What's used during a gap isn't reported.
- Processor time is exact to a millisecond for threads that are there at the sample. The work of those that have ended is only known in ticks of 10 ms, so up to 40 ms of it for each process can fall in a later sample.
- A thread is active while it's on a processor, even if it only spins, or is waiting for one. Linux only adds a wait when it ends, and a sample counts no more of it than its own length.
- A sample that only looks parallel because of when its counters were read counts as one busy thread. That's one whose active time is no more than 20 ms over the time from the start of the reading before to the end of its own, as with a last sample of a few milliseconds. The excess isn't reported.
- Only traffic to and from storage counts, and not pipes, sockets or reads from the cache. Bytes count as written once they're handed to Linux, even if their file is deleted before they reach the disk.

### Activities
- A flush, such as a long fsync, can follow any sample that writes 20 MB/s or more, and more than it reads, whatever that sample's activity. It goes on through each next sample that has a thread in uninterruptible sleep, fewer than 0.5 active threads, and reads of less than 1 MB/s. The first other sample ends it.
- Outside a flush, a sample's activity is the first of these that fits. Reading or writing goes by the larger traffic.
  1. 1.5 active threads or more: parallel work.
  2. 20 MB/s of traffic or more: reading or writing.
  3. 0.5 active threads or more: single-threaded work.
  4. 100 kB/s or more, or any traffic with a thread in uninterruptible sleep: reading or writing.
  5. A thread in uninterruptible sleep straight after reading or writing: more of the same.
  6. Otherwise, unexplained waiting.
- A sample shows a wait for storage if it's reading or writing with fewer than 0.9 active threads, or if a thread is in uninterruptible sleep during a transfer or any traffic.

### Phases and the chart
- A brief change joins the phase around it, or the earlier of two. Activities that alternate quickly make one phase, of the one that takes most of the time.
- One activity begins a new phase when a measure steps up or down by 1.5 times within two samples. Every sample for the minimum length on one side has to be that far from every sample on the other. The step also has to be 0.75 cores or threads, 100 MB or 10 MB/s.
- A column of the chart's `phase` row gets the letter whose phases together fill the most of it, and gaps of both kinds count together as `?`. On a tie, the letter that comes first in the column wins.

### Remarks
A remark is only made on what takes 1% of the run or more. A report and an estimate end with the same remarks, in this order.
1. Unfilled cores: the parallel samples of each phase of parallel work, if their active threads, averaged over their time, are under three quarters of the recording's cores.
2. Bursts: the parallel samples in phases with another label.
3. Taking turns: the parallel samples, in phases of any label, that had fewer than 1.5 busy cores.
4. Time that wasn't sampled.
5. Time that was too brief to label.
6. Samples with storage traffic that Linux wouldn't show.

### A recording's cores
- Each sample counts the cores that were allowed to the threads that worked in it, taken together, as by `taskset` or a cpuset. A thread worked if it had any processor time there. Its cores are those that it's allowed at the sample's end, less any that are offline.
- The recording's cores are the count that held for the most parallel time, and the larger on a tie. With no such count, as in a recording from an older version, they're how many the tool itself could use.
- Every parallel sample with a count has a say, even outside the part or in time that's too brief to label. So no option changes the number, but a recording that's still being made can.

### Parts of a run
- The part is the samples, and the gaps in sampling, that lie wholly between the two times. One that begins at `--from` or ends at `--to` is inside, and the times aren't rounded to a millisecond. Two gaps in a row are each in or out by themselves, though they make one row.
- Its phases are found afresh, so what's left of one at either end can join its neighbor, or be too brief to label. The heading gets a fourth line, with the part's real ends.
- Both options come after the word `report`, and `--to` has to be later than `--from`. A time past the recording's end is fine, and so is `--to 0s` by itself.
- For an empty part, the fourth line is "No samples lie wholly in that part.", nothing follows, and the exit code is 0. A part that holds only a gap isn't empty.

### Estimates
- A machine gives each setting at most once, in any order. Its `cores` and `memory` are plain digits, `GB` is in capitals, and there are no spaces or empty settings. That's checked before the recording is read, and its cores against the recording's afterward, even if that has no samples.
- The core factor is a machine's cores divided by the recording's. A sample that the report credits to more cores has its length divided by that, one that it credits to the disk by the disk factor, and one that it credits to both by the larger. All other time keeps its length, and more memory never shortens a run.
- With the same threads, a sample's core factor is at most its active threads divided by its busy cores, unless it has no processor time. That cap comes before the choice of the larger factor.
- In the table, a sample in a phase counts under its own activity, whatever the phase's label. The run with more threads is the exact sum, rounded down to a millisecond. Other times may be off by 10 ms before they're printed.
- For each run, the shortest wins, and of those that print alike, the first given. It's named if its own saving, in milliseconds, is 1% of the recorded run or more. So "none of these could save 1% of the run" can stand beside a column that does, whether that prints alike or is passed over.
- A machine's memory is compared in bytes with that of every sample, even in time that's too brief to label. The peak is printed as in the report, so 8GB can be passed over for a run that "used 8.0 GB".
