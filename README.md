# knots

Explains a hung program from one memory dump. It decodes the locks, channels and wait queues of
Spindle, an invented runtime that [FORMAT.md](FORMAT.md) describes, and crosses off every thread that
might still be woken. Then it prints the knots that remain, how many threads each is holding up, and
each distinct stack once for each section.

    stet build
    python3 examples/make_dump.py shop > tmp/shop.dump
    tmp/main tmp/shop.dump
    tmp/main --threads tmp/shop.dump | grep deadlocked

The report begins like this. All of it is in [examples/shop.txt](examples/shop.txt).

    5,010 threads in the dump
          4 deadlocked, in 2 knots
      4,501 behind a deadlock
          1 stranded by a thread that exited
        502 wakeable
          1 running
          1 exited

    == DEADLOCK: knot 1 has 2 threads, and holds up 3,501 others ==

      #2 reload
        waits to own lock config, read by #3 pricing
      stack:
        spindle.park+0x30
        config.replace+0x38
        config.watch+0x30

      #3 pricing
        waits to read lock config, queued behind #2 reload

| Classification | The thread |
|-|-|
| deadlocked | is in a knot: threads that wait for one another, and would even if exited threads let go and all the others ran |
| behind | can never wake, and waits for a knot without being in one |
| stranded | can never wake, only because of threads that exited while they held something |
| wakeable | is asleep, but a timeout, the outside world or another thread might wake it |
| running | is on a processor, or ready for one |
| exited | has finished |

The first three are *stuck*. A thread that's behind several knots counts for each of them.

The report shortens long lists of threads. `--threads` prints a line for every thread instead, with
tabs between its id, its classification, what it's stuck in or behind (`knot 1`, `thread 6`,
`several` or `-`) and its name.

With no file, or `-`, the dump is read from standard input. The exit code is 0 if nothing is stuck,
1 if something is, 2 for a wrong command line or a dump that can't be used, and 3 if output was lost.

## What's proved
The first three start from the decoded dump, and end at the classifications, before they're printed.
- Every thread gets exactly one classification, and is called running or exited just when it is.
- A sleeping thread with a pending timeout is called wakeable.
- So is one with a wait that's already satisfied, or that the outside world or the threads called
  running or wakeable might satisfy. src/waking.stet says what that means for each kind of wait.
- On any wait graph, the worklist crosses off all that could be freed and nothing else. It ends, and
  its nested loops run at most once for each node and each edge.
- Lock, status and target words are unpacked as FORMAT.md says, and just the impossible ones are
  refused. No input makes that, or reading the file's segments and symbols, panic.

## What's only tested
- That no stuck thread is called wakeable. Random programs run on a working model of the runtime,
  which goes on after the dump to see who really wakes.
- Which stuck threads form a knot, and how many each holds up. These are compared with brute force on
  small graphs, and the knots with the model too.
- That exited threads never hide a knot, and that a stranded thread would wake had they let go. Random
  programs are compared with the same ones after their exited threads have let go of everything.
- Following the pointers in a dump, and refusing a damaged one without a crash or a hang.
- The wording of the report and the list, and the grouping of stacks.
- The whole command's speed.

## Size and speed
The sample takes 3 ms. With a million threads, it's a dump of 163 MB, and takes 1 s and 400 MB. The
whole dump is read into memory, and past about a billion waits and holds the command would panic.

Telling knots apart and counting behind them can take quadratic time, if thousands of separate knots
are nested in or chained to one another. The worst such dump in test/large.py has 5,000 threads, and
takes 0.3 s.

## The code
A dump passes through these modules in src/, in order: `image` (the file), `decode` and `waits` (its
records), `events` (the wait graph), `wait_graph` (the worklist), `knots`, `blame` (who is behind
what), `diagnosis`, and `report` or `listing`.
