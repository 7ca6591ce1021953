# Reviews

## 2027-01-08, at commit 8805743
Tried as root on four cores, so nothing was tried as an ordinary user.

- **Real programs under `run` and `attach`:** threads on enough cores and on too few, writing with an fsync and reading, random trees of processes with orphans (checked against their own accounts), odd bytes in names, arguments and the environment, `nohup`, closed and full streams, and three runs with one `-o`.
- **Recordings:** cut short, damaged, doubled, with CR LF, through a link or a pipe, with the largest numbers allowed, and with 1.5 million samples while still growing.
- **Options:** the edges of each, and 1,500 random parts, each compared with the same samples as a run of their own. None differed.

### Bugs, worst first

**1. `estimate` says that more cores save nothing, for a solver that's held to fewer cores than the tool.**
- Input: on four cores, a solver whose four threads each compute for 3 s. Record it with `chapters run -o pin --interval 250ms taskset -c 0,1 ./solver`, and then run `chapters estimate pin --machine cores=4 --machine cores=8`. Attaching to a pinned solver does the same.
- Right answer: about 3 s for `cores=4`, or else a warning. The solver had two cores, the report shows 2.0 cores and 3.8 threads, and on four it really takes 3.0 s. README.md calls the run with more threads optimistic.
- It did: `cores=4` is 0:00:06.0 in both runs, which is no saving, and `cores=8` wins with 0:00:03.0. There's no remark, so an engineer would buy twice the cores that are needed.
- The other way round, `taskset -c 3 chapters attach` on three threads that had four cores promises a saving of 74.5% from `cores=4`, which is the same machine. NOTES.md mentions the tool's own cores only for the "didn't fill" remark.

**2. The report says "Try more threads first" of parallel work that filled every core.**
- Input: on four cores, a solver that repeats 6 s of four busy threads and 4 s of one, six times, under `chapters run` with the defaults. Or a recording of four cores at 1s, with 60 rounds of six samples of `cpu_ms` 4000 and four of 1000.
- Right answer: no such remark. All of the parallel work filled four cores, and more threads can't help. Nor can the remark's time be more than all of the parallel work, which is 0:06:00.0 (60.0%) in that recording's own bound.
- It did: "0:10:00.0 (100.0%) of parallel work didn't fill 4 cores. Try more threads first." For the real solver, `estimate` prints that of 0:01:01.0, below a table with 0:00:42.1 of parallel work. Seven samples at 4000 and three of writing do it too.

**3. `run` slows down a program that waits for a detached helper to go, and calls the delay unexplained waiting.**
- Input: `chapters run -o out sh sweep`, where sweep is

      for i in $(seq 20); do
        p=$(sleep 0.2 > /dev/null & echo $!)
        while kill -0 $p 2> /dev/null; do sleep 0.02; done
      done

- Right answer: a run of about 4 s, since watching must never cost the run (rule 6). It took 4.3 s under a parent that reaps orphans at once, as a usual init does. Compare with such a parent, because a sandbox's own init may be slow.
- It did: the run took 20.1 s. Each wait lasted until the next sample, so with `--interval 10s` one helper of 0.2 s took 10 s. With helpers that compute for their 0.2 s, all 20.1 s were "unexplained waiting".

**4. A small one: a step with exactly the minimum length on both sides begins no phase.**
- Input: at 1s, ten samples of `cpu_ms` 2000 and then ten of 4000, as the whole recording.
- Right answer: two phases, by the rule for steps in NOTES.md. With 30 samples before the step, there are two.
- It did: one phase of 3.0 cores. The bounds are right.

### For the owner to decide
These look deliberate, but could hurt a user.
- **A zero byte hides the rest of a recording.** With one in line 22 of a finished recording of 100 s, `report` exits with 0 and says that it "breaks off after 0:00:20.0". It leaves out 80 s of parallel work, and finds that no upgrade helps. `--from 30s` gives an empty part. That's meant for power cuts, but README.md and the ticket say that a damaged recording is refused wherever the damage is. Should whole lines after the zeros bring a refusal, or a warning?
- **Deleting damaged lines gives a wrong report with no warning.** With 60 samples of parallel work cut out, 61 s became "unexplained waiting". NOTES.md says that samples more than three intervals apart have a gap between them, but that only holds while recording.
- **The test of a machine's memory can be wrong either way.** A run that used 2 GB between two samples let `memory=1GB` win. Four processes that shared 0.6 GB had `memory=2GB` passed over, because "the run used 2.5 GB".
- **The known limits do change verdicts, with no warning.** Four workers of 80 ms at a time, whose parent ignores SIGCHLD, were all "unexplained waiting". Two threads on one core, one of them started afresh for each 20 ms of work, were single-threaded with no credit for cores, though the run fell from 4.0 s to 2.2 s on more. And 45 s of reading at 0.5 MB/s after a heavy write was "writing", in a row with 0 B written.

## 2027-01-08, a second review, at commit fbf4f57
This looked where the review above didn't. The code is the same, so its findings still stand. Again everything ran as root, on four cores.

- **Terminals:** tmux, an interactive shell, Ctrl-Z and `fg`, Ctrl-C, and typed input.
- **What the program inherits:** limits, ignored signals, odd PATHs, and arguments that look like the tool's options. Nothing was changed.
- **Load:** up to 1,024 busy threads, 10,000 idle ones, a niced solver on a busy machine, and asynchronous reads. With 1,500 orphans at 50ms, the tool leaked no files or threads.
- **`attach`** to itself, its parent, a zombie, and twice at once, and one `run` inside another.
- **A recording that's removed, replaced, renamed, emptied or added to while it's made.** The first two bring a warning and exit code 1. The last two are only noticed when `report` refuses the file.
- **Phases:** the charts of six-hour sweeps, and 12,000 random recordings. In those, every steady activity of the minimum length kept its label, and a brief change between two such joined the earlier.

### Bugs, worst first

**1. Stopping the tool kills the solver, if the tool is its terminal's own command.**
- Input: start this, and after two seconds run `kill $(cat pid)`, which signals the tool alone.

      tmux new -d "chapters run -o out sh -c 'echo \$PPID > pid; sleep 4; touch done'"

- Right answer: `done` appears, as it does with no kill. Rule 6 says that the solver goes on whatever happens to the tool, and NOTES.md that SIGTERM or SIGHUP "leaves the program running". tmux is a usual way to start a run of hours.
- It did: the solver died, and `done` never appeared. Yet the recording ends with `left_running`. SIGHUP does the same.
- On a bare pseudo-terminal that stays open, with the tool started by `exec` or `bash -c`, SIGTERM and SIGKILL kill the solver too, and after SIGTERM the report says that it "was left running". Typed at an interactive shell, the solver survives both.

**2. A long run's chart can show one activity throughout, when another took most of the time.**
- Input: a recording at 1s of 166 rounds, each with 90 samples of `cpu_ms` 4000 and then 40 of 1000. The 90 have 1 GB, 2 GB and 4 GB of memory, for 30 samples each.
- Right answer: a `phase` row of P. Parallel phases are most of every column, and 69.2% of the run by the report's own bound.
- It did: all 60 columns are S, single-threaded work, above a `cores` row of about 3.
- With 62 rounds of six times 40 s parallel and 10 s single-threaded, and then 50 s of writing, 56 columns are W, though writing is 14.3% of the run. The tables and bounds are right, but at hundreds of rows the chart is the timeline that an engineer reads.

**3. Parallel threads that wait long for a core are called single-threaded work.**
- Input: on four cores that another job keeps busy with eight threads, `chapters run -o out --interval 100ms nice -n 19 ./solver`. The solver's two threads each compute for 0.12 s of processor time, and never sleep.
- Right answer: parallel work with 2.0 threads, and credit for all of it. NOTES.md says that threads that wait for a core count as active, "so that real parallel work on too few cores is credited". README.md advises a quiet machine, but for threads that last it warns only of too much credit.
- It did: all 16.7 s are single-threaded work with 0.7 threads, and more cores could save at most 6.2%. Four threads show as 1.4, with 44.1% and "Try more threads first".
- It's milder at the default interval. Beside 16 busy threads, two got the right label, but a bound of 78.5%.

### For the owner to decide
- **A wait for an asynchronous read can get no credit for a faster disk.** A solver made 150,000 direct reads of 1 kB with `io_submit`, and waited for each before computing for 40 µs. It took 8.7 to 10.8 s from the disk, and 6.3 s from tmpfs, which is at least 28% less. The report says that "neither more cores nor a faster disk could save 1% of the run". With `pread`, it names the disk. This follows the rule in NOTES.md, since no thread is in uninterruptible sleep and the traffic is under 20 MB/s, but the bound isn't optimistic, and no known limit says so.
- **A solver with very many busy threads can't be recorded.** With the defaults, 1,024 threads gave one gap for all 25.7 s, and 200 processes lost 29.2% of their run. 256 threads were fine. The report does say that the time wasn't sampled, but not why, or what to try.
