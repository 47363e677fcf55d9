# Reviews

## 2027-01-07, at 57ac7b0
Two bugs were found. Neither gives a wrong classification or count.

### What was tried
- 40,000 random dumps of up to 11 threads, half of them damaged under a good checksum, against a
  separate decoder and brute-force model. The refusals, the exit codes and the text of both reports
  and both lists all matched. (Two dumps had stacks that meet, so only their plain lists were
  compared.) They had clocks from 0 to 2^64 - 1, timeouts 1 ms either side of 365 days, many
  segments, and names with control characters, bad UTF-8, or 256 and 257 characters.
- Links, a FIFO, a slow pipe, odd file names, a dump cut short or doubled, the report piped back in,
  closed streams and a full disk.
- 16 shapes of large dump, with 50,000 to a million threads, with and without `--stalls`.
- The gaps that README.md and NOTES.md name. Those that could hurt are listed last.

### Bug 1. One lock and one knot take minutes
**Input.** N threads exited, each with a read hold on one lock, and N writers are queued for it. The
first writer has a read hold too, so it's the only knot. No thread has more than one wait.

    PYTHONPATH=examples python3 -B - > tmp/leak.dump <<'END'
    from make_dump import *
    N, dump = 200_000, Dump()
    lock = dump.lock("config")
    for _ in range(N):
        dump.hold(dump.thread("done", state=EXITED), READ, lock)
    for at in range(N):
        writer = dump.thread("w")
        dump.wait(writer, OWN, lock)
        if at == 0:
            dump.hold(writer, READ, lock)
    sys.stdout.buffer.write(dump.file())
    END
    time tmp/main tmp/leak.dump > /dev/null

**Right answer.** The report, in about a second. NOTES.md allows quadratic time only on the shapes
that README.md lists. Those need thousands of knots, or a channel, and this dump has neither.

**What it did.** It took quadratic time. That doesn't matter with SPEC.md's thousands of threads, but
does well below README.md's million.

| N | Dump | Time | Without the first writer's read hold |
|-:|-:|-:|-:|
| 2,500 | under 1 MB | 0.03 s | 0.02 s |
| 25,000 | 5 MB | 3.2 s | 0.07 s |
| 100,000 | 22 MB | 54 s | 0.24 s |
| 200,000 | 44 MB | 200 s | 0.71 s |

Two more shapes that aren't listed are slow too. Each has 200,000 threads, and no knot or channel.
- 100,000 threads with different stacks read one lock, and every second one has exited. 100,000 more
  are queued for it, writers and readers by turns, and every third has a timeout. That takes 26 s
  with `--stalls`, and 0.2 s without.
- 100,000 threads each wait for a different exited thread's lock, or to join the waiter before them.
  That takes 38 s.

### Bug 2. Lost help gets exit code 101 (slight)
**Input.** `tmp/main --help > /dev/full`

**Right answer.** Exit code 3, which README.md gives for lost output, and which a lost report gets.

**What it did.** It printed "The program couldn't write its standard output.", and exited with 101.

### For the owner to decide
Each of these was seen. None breaks a rule in NOTES.md, but each could mislead. The worst are first.

1. **Should a far-off timeout hide a deadlock?** Two threads take two locks in opposite orders, and
   one has the deadline 2^64 - 1. The report says "2 wakeable" and "No deadlock was found.", and the
   exit code is 0. The timeout is the only reason, and no report shows it any more. Such a timeout
   also hides a wait for an exited thread's lock, and one idle thread that has it keeps a whole
   program from being called frozen. This is NOTES.md's open question: the ticket says to treat the
   thread "as one that has no timeout", but SPEC.md says that a pending timeout rules out a deadlock.
2. **Should the most urgent timeout always be shown?** Six threads with one stack read from different
   descriptors. Five time out in a day, and the last in 1 ms. "Asleep with a timeout" shows the five,
   "and 1 thread with other waits". If the six are a stall's heads, and the five timeouts are far off,
   `--stalls` shows no timeout at all.
3. **Should a thread that only has a far-off timeout get a line that says so?** Here `main` doesn't
   wait for the channel, but looks as if it did.

       #1 main
       #2 worker
         waits to receive from channel jobs (unbuffered), whose sending end is with 1 unlisted holder

4. **Should one free slot make every sender wakeable?** 1,000 threads wait to send on a channel that's
   63 of 64 full, and its only receiver is deadlocked. Only one of them can ever wake. All are called
   wakeable, the knot "holds up 0 others", and `--stalls` says "No stall was found."
5. **Should a wait's line name its own knot's or loop's threads first?** If three threads of other
   knots read the same lock, it says "read by #1 k, #2 k, #3 k and 1 more". The one that's left out
   is the thread that closes the cycle. Three running readers do the same to a loop.
6. **Should an exited thread's stale frame pointer count?** If it points into a stack that a live
   thread now uses, that sound stack "may be another thread's". Three identical stacks were printed
   apart for that reason.
7. **Should a symbol with an empty name be ignored?** It takes the place of the address, as in "waits
   to own lock , held by #1 k", or a frame of "+0x4".

These known gaps behave as README.md and NOTES.md say.
- A cycle of locks gets exit code 0 if one of its threads also listens to a channel with an unlisted
  holder, and any unrelated thread has a timer.
- 1,000 threads that wait to receive from one slow sender get "No stall was found."
- A frame pointer that leads to a lock that nobody waits for gives a wrong stack, with no warning.
- The nested knots that README.md lists took 51 s here, with 50,000 threads. The listed shapes are
  quadratic for stalls too: 50 s for as many in nested loops, and 38 s for a channel with 200,000.

## 2027-01-07, at 723c641
No new bug was found. The code is as the review above saw it, so its bugs and questions stand.

### What was tried
- The ticket's first "must hold": 4,000 random dumps of 12 to 120 threads with no far-off timeout got
  the same bytes and exit codes from this build and the one before the ticket (afd7a80), in all four
  modes. A million threads take no more time or memory than they did. All 30 given cases match.
- The same dumps with the list of threads shuffled. Only the order and the numbering changed in the
  lists and the headings.
- Sound dumps of 1 to 8 GB, from a file and a pipe. A dump inside another's memory, one with no
  threads, non-blocking pipes, a limit on the output's size, and odd command lines.
- A file that's rewritten while it's read, 2,000 times. It was always answered rightly or refused.
- Speed on 200,000 segments spaced 256 bytes to 2^45 apart, on databases of up to 200,000 threads
  that share row locks, and on a million waits in one thread or across 2,500. The slowest took 3 s.
- 8,000 random patterns of threads, each repeated 6,000 times, to search for quadratic shapes. Nine
  were slow. All have thousands of dead ends or stalls, like those under Bug 1 above. The plainest
  new one is a chain of locks, each read by a running thread with its own stack and by the writer
  that's queued for the lock before. With 200,000 threads, `--stalls` takes 32 s, against 0.2 s.

### For the owner to decide
Each of these was seen. The worst are first.

1. **Should a far-off timeout be able to push a near one out of the report?** Read strictly, this
   breaks rule 15, "never hidden because another thread's is". Thirteen threads have one stack. Three
   wait for one lock, and the first times out in 1 ms. Five pairs wait for five other locks, for a day.

       PYTHONPATH=examples python3 -B - <<'END' | tmp/main
       from make_dump import *
       OTHER, dump = 2**62, Dump()
       main = dump.thread("main", state=RUNNING)
       for at, timeouts in enumerate([[1, OTHER, OTHER]] + 5 * [[86_400_000] * 2]):
           lock = dump.lock(f"shard{at}")
           dump.hold(main, OWN, lock)
           for ms in timeouts:
               dump.wait(dump.thread("w", timeout_ms=ms), OWN, lock)
       sys.stdout.buffer.write(dump.file())
       END

   The report shows the five pairs, "and 1 thread with other waits". It does show "the first due in
   0.001s" if `OTHER` is a day, and the build before the ticket shows it for this very dump. It isn't
   called a bug, because the ticket asks for this answer too: it's exactly the old one for `OTHER =
   None`. Always showing the most urgent timeout (question 2 above) would settle this case.
2. **Should a thread that was just woken still count as waiting on a channel?** FORMAT.md lets it keep
   its waiters, and it's called running. But its leftover waiter makes every wait on the channel's
   other side "already satisfied". No report shows that waiter, and NOTES.md has no rule on it.
   - 1,000 threads wait to send on an unbuffered channel, whose one receiver is running. That's
     "STALL 1: 1 running thread delays 1,000 others". With the leftover, it's "No stall was found."
   - `a` owns a lock and waits to send. `b` has the only receiving end, and waits for the lock. That's
     a knot. If a running thread with no end has a leftover waiter to receive, it's "No deadlock was
     found." and exit code 0. A real runtime may never leave a waiter without an end, though.
3. **Should a lock that's free for an instant hide its queue?** 1,000 writers are queued for a lock
   that's been released and not yet taken. Only the first can have it, as the queue is served in
   order, but `--stalls` says "No stall was found." This is question 4 above, for locks.
4. **Should the order of a thread's waits matter?** 240 workers with one stack all wait to receive
   from the same four channels, and list their waiters in all 24 orders. The report prints the same
   four waits five times, "and 190 threads with other waits". They have no other waits.
5. **Should a file that isn't a dump be refused before it's all read?** README.md says that the whole
   dump is read into memory, and so is a wrong file, such as a core file beside the dump. 10 GB of
   zeros took 11 s and 10 GB to be refused. With 3 GB of them and a limit of 1 GB on memory, it
   printed "The program ran out of memory." and a trace, and exited with 102, and not 2.
