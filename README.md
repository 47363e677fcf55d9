# knots

`knots` explains why a program has hung. It reads one memory dump of the program, and tells the few
threads that are deadlocked from the thousands that are only stuck behind them. The dumps come from
Spindle, an invented runtime that [FORMAT.md](FORMAT.md) describes.

The command is named after what it looks for. A *knot* is one deadlock: a set of sleeping threads
that all wait for one another, so that none of them can ever wake.

## Running it
Run these commands in this folder. They build the program, make the dump of a hung web shop, and
explain it.

    stet build
    python3 examples/make_dump.py shop > tmp/shop.dump
    tmp/main tmp/shop.dump

The report begins like this. All of it is in [examples/shop.txt](examples/shop.txt).

    5,010 threads in the dump
          4 deadlocked, in 2 knots
      4,501 behind a deadlock
          1 stranded by a thread that exited
        502 wakeable
          1 running
          1 exited

    == DEADLOCK: knot 1 has 2 threads, and holds up 3,501 others ==

      #2 reload
        waits to own lock config, read by #3 pricing
      stack:
        spindle.park+0x30
        config.replace+0x38
        config.watch+0x30

      #3 pricing
        waits to read lock config, queued behind #2 reload

Here `reload` waits for `pricing` to let go of a lock, and `pricing` waits behind `reload` to read
that lock again. The report goes on to the other knot, the threads behind each, and then the rest.

If you name no file, or `-`, the dump is read from standard input.

| Exit code | Meaning |
|-:|-|
| 0 | No thread is stuck for good. That doesn't rule out a hang. |
| 1 | Some thread is stuck for good. |
| 2 | The command line is wrong, or the dump can't be used. |
| 3 | The report couldn't be written. [Limits](#limits) has two other codes for lost output. |

## If a hung program gets "No deadlock was found."
The command never calls a thread stuck if anything might still wake it, however unlikely that is. So
try these next.
1. **Look for a "DEAD END" heading.** A *dead end* is a thread that exited while it held a lock or a
   channel's end, and so left others waiting for good. That isn't a deadlock, but the exit code is 1.
2. **Look for a line that ends with "for a far-off timeout".** It marks a thread that would be stuck
   but for timeouts that are more than a year away.
3. **Run the command again with `--stalls`.** It shows what the sleeping threads are queued behind,
   such as one slow read. See [A hang that isn't a deadlock](#a-hang-that-isnt-a-deadlock).
4. **Look for waits that name an "unlisted holder".** The dump doesn't say who has that channel end or
   read hold, so the command supposes that it may still be used or released. Perhaps it never will.

## Reading the report
Every thread gets one classification. The first four are *stuck*, which means that they never wake.

| Classification | Meaning |
|-|-|
| deadlocked | The thread is in a knot. |
| behind | It waits for a knot, directly or through others, without being in one. |
| stranded | It's stuck only because of dead ends. |
| frozen | It's stuck only because no thread can run to act for an unlisted holder. |
| wakeable | It's asleep, but a timeout, the outside world or another thread might wake it. |
| running | It's on a processor, or ready for one. |
| exited | It has finished. |

The report says "No deadlock was found." if no thread is deadlocked or frozen.

To be exact, a knot is a largest set of threads that all wait for one another, directly or not, and
that would stay asleep even if the exited threads let go of everything and all the others ran. A knot
or a dead end *holds up* the threads that are behind or stranded and that wait for it, directly or
through one another. A thread that several hold up counts for each, and a frozen one counts for none.

A channel end or a read hold that no thread lists, such as one in a global, has an *unlisted holder*.
A dump is at a *standstill* if no thread is running, and none can be the first to wake, by a timeout,
input or output, or a wait that's already satisfied. The threads that unlisted holders might have
woken are then frozen. In any other dump they're wakeable.

The report shortens long lists of threads. `--threads` prints a line for every thread instead, with
tabs between its id, its classification, what it's stuck in or behind (`knot 1`, `thread 6`,
`several` or `-`) and its name.

    tmp/main --threads tmp/shop.dump | grep deadlocked

## A hang that isn't a deadlock
Thousands of threads may be wakeable, and still be queued behind one slow read, or behind two locks
that only a day's timeout will part. `--stalls` follows their waits to where they end.

    python3 examples/make_dump.py bank > tmp/bank.dump
    tmp/main --stalls tmp/bank.dump

It prints the usual summary, then each *stall* with its own threads, and then those that they delay.

    5,003 threads in the dump
      5,003 wakeable
    No deadlock was found.

    == STALL 1: 1 wakeable thread delays 5,000 others ==

      #1 refresh
        waits for input or output on descriptor 7
      stack:
        spindle.park+0x30
        net.read+0x20
        rates.fetch+0x2c

    == STALL 2: a loop of 2 threads delays 0 others ==

      #2 debit
        waits to own lock savings, held by #3 credit
        or for a timeout, due in 86400.000s
      #3 credit
        waits to own lock checking, held by #2 debit
      stack of these 2 threads:
        spindle.park+0x30
        accounts.transfer+0x44

    == Delayed by stall 1 alone: 5,000 threads ==

      #4 http, #5 http, #6 http and 4,997 more
        wait to read lock rates, held by #1 refresh
      stack of these 5,000 threads:
        spindle.park+0x30
        rates.get+0x24
        http.serve+0x28

Waits to own or read a lock, to send and to join are *followed*. Receives aren't, since that's how a
thread idles or listens for a shutdown.

A wakeable thread is *delayed by* those that its followed waits wait for, whatever its timeout or
other waits. It isn't delayed if one of its waits is already satisfied, or if unlisted holders alone
could end a followed one. There are two kinds of stall.
- A *loop* is a largest set of threads that are all delayed by one another, directly or through
  others of the set, and none of whose followed waits could end even if exited threads let go and all
  the others ran. It may be one thread.
- A *head* isn't delayed, but delays a thread outside all loops. It's running, wakeable, stuck or
  exited. Heads of one kind with identical stacks are one stall, so an exhausted pool shows once.

A stall counts the threads outside all loops that it delays, directly or through one another, and
the stalls that count the most come first. A thread may count for several. With `--threads` as well,
each line of the list has a fifth field: `in stall 1`, `delayed by stall 1`, `delayed by several` or
`-`. A stall is no proof of a hang, so the exit code is the same as without `--stalls`.

## Details of the reports
[NOTES.md](NOTES.md) has the finer points, such as how ties are ordered and whom a line names.

**Groups.** Each distinct stack is printed once under each heading. Threads with one stack form a
*group*, and share their lines, if they have the same waits in any order. A knot or a loop shows all of
its groups. Elsewhere a stack shows its five largest, and a sixth if that's needed to show its
earliest timeout that isn't far off. The rest are only counted.

**Timeouts.** A timeout that's due more than 365 days (31,536,000,000 ms) after the dump's clock is
*far off*. Its thread goes under "Asleep, but might be woken" instead of "Asleep with a timeout". It's
still pending, though, so its thread is never called stuck. It *matters* if its thread would be stuck
were no far-off timeout ever to fire. So if two threads in a cycle each have one, both matter, and so
does that of a thread behind them. A group gets the line "or for a far-off timeout" only if one of its
timeouts matters, and none of its threads has a nearer one.

**Names.** The name of a function, a lock or a channel is cut after 256 characters (Unicode code
points), and `...` is added before any offset. Stacks are grouped by address, so two that differ may
look alike.

## Limits
**It can miss a hang.**
- An unlisted holder is supposed to act whenever any thread can run, even one that has nothing to do
  with it. That can hide a deadlock, but never invents one.
- A free lock, a free slot in a channel, or the leftover waiter of a thread that was just woken counts
  for a whole queue, though it could only serve one thread. So it can hide a stall or a knot.
- `--stalls` doesn't follow receives, so it doesn't explain a crowd that waits only to receive.

**A few answers may surprise you.**
- `--help` exits with 101 if its output can't be written, and a report whose reader has gone away ends
  with 141.
- A symbol with an empty name is printed as nothing, in place of its address.
- An exited thread's stale frame pointer can put "may be another thread's" on a sound stack, and so
  part it from identical ones.
- Some damage to a dump goes unnoticed, such as a bad pointer to a frame that leads to unused memory.
  [NOTES.md](NOTES.md#damage-that-goes-unnoticed) lists it.

**Very large dumps take memory, and some take time.**
- The sample takes 3 ms. With a million threads, it's a dump of 163 MB, and takes up to 1 s and 400 MB.
  With `--stalls`, a million threads in one chain, loop or pool take up to 1.8 times as long as without.
- The whole dump is read into memory, and past about a billion waits and holds the command may panic.
  Input that doesn't begin with `SPINDUMP` is refused at once, without waiting for the rest.
- The report is built in memory too. With 20,000 frames of a name that has to be cut, it's 5 MB.
- Telling knots or loops apart, and counting, may take quadratic time in any dump with thousands of
  knots, dead ends or stalls. Knots that would only form without the far-off timeouts cost nothing.
  Here are three examples, and the same shapes can be as slow for loops and stalls.
  - Separate knots may be nested in or chained to one another. The worst such dump in test/large.py
    has 5,000 threads, and takes 0.3 s. With 50,000 it takes 26 s.
  - Knots or exited threads may hold ends of one channel, while each of its waiters waits for a
    different one of them as well. That takes 0.02 s with 5,000 threads, and 23 s with 200,000.
  - Writers that are queued for a lock that as many exited threads read take 3 s with 25,000 of each,
    if one of the writers is a knot.

## What's proved
In short, once a dump has been decoded, every classification and count is proved to follow the
definitions of who waits for whom and who might wake. That those describe the runtime, that decoding is
faithful to the file, and that the right words are printed are only tested.

The numbers in brackets are those of the rules in [NOTES.md](NOTES.md). The proofs rely on what Stet's
libraries claim of themselves.

**The classifications and counts** are proved from the decoded dump, up to where they're printed.
src/waking.stet says when a wait might end, and src/blocking.stet says who waits for whom.

They count any chance of waking, so a wakeable thread may still never wake. A far-off timeout counts,
and one free slot or one message in a channel counts for every thread that waits for it.
- Every thread gets exactly one classification, and is called running or exited just when it is (4).
- A sleeping thread with a pending timeout is called wakeable (1). So is one with a wait that's
  already satisfied, or that the outside world or a running or wakeable thread might satisfy. An
  unlisted holder counts too, except at a standstill (2).
- Threads that nothing could wake but one another are all called stuck, and no others are (3). The
  exit code that's chosen for a usable dump is 1 if there are any, and 0 if not, with or without
  `--stalls` (13).
- No thread is called wakeable at a standstill. A thread is only called frozen at a standstill
  (10), in a dump with an unlisted holder. The frozen threads are just the stuck ones that might wake
  if the unlisted holders could act.
- Each knot's threads all wait for one another, directly or through others of the knot. They would
  stay asleep even if exited threads let go, and all the other threads and the unlisted holders
  acted. Any threads of which that's true are called deadlocked, in one knot (5).
- A stuck thread that's neither deadlocked nor frozen is *held up* by each knot or exited thread that
  it waits for, directly or through other such threads. So a chain of waits ends at the first knot,
  and doesn't pass through a wakeable or frozen thread. The thread is called behind if a knot holds
  it up, and stranded if not. Its cause is named just when only one thing holds it up (5).
- The number of threads that each knot or exited thread holds up is exact, and no exited thread that
  holds any up is left out. The knots that hold up the most come first (5). A knot that waits for
  another adds nothing to that one's count, so a knot that "holds up 0 others" may still block some.
- Had the exited threads let go of everything, the same threads would form the same knots (8), and
  each stranded thread would be called wakeable or frozen (9). See src/letting_go.stet.
- A thread that's queued to read a lock with no owner waits for just the writers ahead of it.
- The graph of who waits for what grows in proportion to the threads, locks, channels, waits, holds
  and queued writers. The main loop of crossing off visits each node and edge once at most (7).

**The stalls** are proved from those classifications, up to where they're printed. src/stalling.stet
says who is delayed by whom, and what loops and heads are.
- A loop's threads are all delayed by one another, and none of their followed waits could end even
  if exited threads let go, and all the other threads and the unlisted holders acted (12). Any
  delayed threads of which that's true are in one loop.
- Every head is in a stall, and a stall that isn't a loop has only heads. Two heads share a stall
  just when they're of the same kind, and were decoded as having the same stack.
- Every delayed thread is in one loop or is counted by a stall, and only delayed threads are. Its
  stall is named just when only one counts it. Each count is exact, and the highest come first (11).

**Far-off timeouts** are proved up to where they're printed. That the reports then give the right
lines is only tested.
- The limit of 365 days tells them from the others, for any deadline and clock.
- One is found to matter just when nothing could wake its thread if none of them ever fired. So it
  always matters if its thread is asleep, and waits for nothing else (15).

**For any file,** however damaged, these parts of rule 6 are proved. Which files are refused is only
tested.
- The call that reads the whole input is only made if that begins with `SPINDUMP`. That anything else
  is refused at once is only tested.
- Lock, status and target words are unpacked as FORMAT.md says, and unpacking fails on just the bit
  patterns that it rules out. No input makes that, or reading the file's segments and symbols, panic.
- Following the pointers ends, however they loop. It either refuses the dump, or gives a decoded one
  that's as consistent as the proofs above need (src/well_formed.stet).
- Classifying the threads and finding the stalls end too. None of these three stages can index out
  of range, but they do panic on a dump that's too large, as described below.

## What's only tested
- **Decoding.** Tests check that the decoded dump says what the file does, that a sound dump is
  accepted, and that a damaged one is refused with the right reason. Random programs are compared with
  what's decoded from their dumps, and segments and symbols are laid out at random. Other damage is
  tried by example.
- **The definitions that the proofs use.** To check waking.stet and blocking.stet, random programs run
  on a working model of the runtime. It goes on after the dump to see who really wakes, and who would
  if a knot or an exited thread were put right. To check stalling.stet, the stalls of random programs
  are compared with those of a slow model. Each loop also has to stay asleep on the working model once
  its timeouts, receives, and input or output are taken away.
- **All that's printed.** On random programs, each thread has to be under its own verdict in the report
  and the list, with the diagnosis's counts, and under its own stall in the report on stalls.
  `--stalls` has to print the same summary, and the same first four fields of the list (13). With
  stacks smashed at random, the sound ones have to be shown whole. Random names have to be cut in the
  right place. The rest of the wording, the grouping of stacks, and that printing doesn't crash are
  tried on examples and damaged dumps.
- **The lines for timeouts.** Every sleeper has to have a line (15), and a far-off timeout has to have
  one just where it matters. Random programs' lines are compared with who wakes on the working model
  without those timeouts. Their reports have to be otherwise the same with and without them.
- **Groups, and whom a line names.** Random crowds are compared with slow models. A wait's line has to
  name and count the right threads, with a knot's or a loop's own first. The order of waits mustn't
  split a group, and a stack has to show the right groups, with its earliest timeout (14).
- **Order.** Tests check the order of dead ends, of knots that hold up equally many, and of stalls that
  count equally many.
- **Exit codes.** Tests check that the command exits with the code that was chosen, or with 2 or 3.
- **Speed.** Large dumps are run through the built command. No bound is proved on the time that
  anything but the main loop of crossing off takes.

## The code
`stet prove --thorough` checks the proofs, and `stet test --thorough --scripts` runs all the tests.
`main` passes a dump through these modules in src/, in order.

| Stage | Modules |
|-|-|
| Decoding | `image` reads the file. `decode` and `decode_waits` build a `snapshot` from its `records` and their `words`, and `queues` notes which writers each reader is behind. |
| Classifying | `diagnosis` has `events` build a `wait_graph`, whose worklist crosses off all that might still happen. `knots` finds the knots in what's left, `roots` numbers them and the exited threads, and `standstill` says whether any thread can run. |
| Finding stalls | With `--stalls`, `delays` finds the loops and heads, and `stalls` gathers them. |
| Printing | `listing` writes the list of threads, and `report` writes both reports. It asks `far_off` which timeouts matter, `arranging` which groups to show, `naming` whom each line names, and `wording` how to say it. |

Classifying and finding stalls count in the same way. A *root* is a knot, an exited thread or a stall.
`blame` and `groups` work out who is behind each root, and `rankings` puts the roots in order.
`components`, `chains` and `positions` are helpers.

The main claims are on `diagnose`, in src/diagnosis.stet, and on `find`, in src/stalls.stet.
`well_formed`, `waking`, `blocking`, `stalling`, `letting_go` and the files that begin with `part of`
have only definitions and proofs.

A module's tests are beside it, in a .tests file. Those in src/end_to_end/ run the whole command, and
src/wait_lines.tests reads random reports back. Most tests describe a program with `worlds`, and decode
its dump with `loading`. `spindle` is the working model of the runtime, and `slow_stalls` is the slow
model of stalls. The scripts in test/ run the built command on the samples and on large dumps.
