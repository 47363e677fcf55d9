# knots

Explains a hung program from one memory dump. It decodes the locks, channels and wait queues of
Spindle, an invented runtime that [FORMAT.md](FORMAT.md) describes, and crosses off every thread that
might still be woken. Then it prints the knots that remain, how many threads each is holding up, and
each distinct stack once for each section.

    stet build
    python3 examples/make_dump.py shop > tmp/shop.dump
    tmp/main tmp/shop.dump
    tmp/main --threads tmp/shop.dump | grep deadlocked

The report begins like this. All of it is in [examples/shop.txt](examples/shop.txt).

    5,010 threads in the dump
          4 deadlocked, in 2 knots
      4,501 behind a deadlock
          1 stranded by a thread that exited
        502 wakeable
          1 running
          1 exited

    == DEADLOCK: knot 1 has 2 threads, and holds up 3,501 others ==

      #2 reload
        waits to own lock config, read by #3 pricing
      stack:
        spindle.park+0x30
        config.replace+0x38
        config.watch+0x30

      #3 pricing
        waits to read lock config, queued behind #2 reload

| Classification | The thread |
|-|-|
| deadlocked | is in a knot: a largest set of threads that all wait for one another, and would even if exited threads let go and all the others ran |
| behind | can never wake, and waits for a knot without being in one |
| stranded | can never wake, only because of threads that exited while they held something |
| frozen | can never wake, only because no thread can run to act for an unlisted holder |
| wakeable | is asleep, but a timeout, the outside world or another thread might wake it |
| running | is on a processor, or ready for one |
| exited | has finished |

The first four are *stuck*. A thread that's behind several knots counts for each of them, and a
frozen one counts for none.

The report shortens long lists of threads. `--threads` prints a line for every thread instead, with
tabs between its id, its classification, what it's stuck in or behind (`knot 1`, `thread 6`,
`several` or `-`) and its name.

A timeout that's due more than 365 days (31,536,000,000 ms) after the dump's clock is *far off*. Its
thread goes under "Asleep, but might be woken" instead of "Asleep with a timeout". It's still
pending, though, so its thread is never called stuck. It *matters* if its thread would be stuck were
no far-off timeout ever to fire, and only then does it get a line: "or for a far-off timeout".
So if two threads in a cycle each have one, both matter, and so does that of a thread behind them.
Threads that share their lines get that one if any of theirs matters, and none has a nearer timeout.
**So if a hung program gets "No deadlock was found.", look for that line.**

Threads with one stack share their lines if they have the same waits, in any order. A knot or a loop
shows all of its groups, and its lines name its own threads first. Elsewhere a stack shows its five
largest, and a sixth if that has its earliest timeout that isn't far off. The rest are only counted.

The name of a function, a lock or a channel is cut after 256 characters (Unicode code points), and
`...` is added before any offset. Stacks are grouped by address, so two that differ may look alike.

With no file, or `-`, the dump is read from standard input. The exit code is 0 if nothing is stuck,
1 if something is, 2 for a wrong command line or a dump that can't be used, and 3 if output was lost.
Input that doesn't begin with `SPINDUMP` is refused at once, without waiting for the rest.

A channel end or a read hold that no thread lists, such as one in a global, has an *unlisted holder*.
A dump is at a *standstill* if no thread is running, and none can be the first to wake, by a timeout,
input or output, or a wait that's already satisfied. The threads that unlisted holders might have
woken are then frozen. In any other dump they're wakeable, even if the only thread that can run has
nothing to do with them, so exit code 0 doesn't rule out a hang.

## A hang that isn't a deadlock
Thousands of threads may be wakeable, and still be queued behind one slow read, or behind two locks
that only a day's timeout will part. `--stalls` follows their waits to where they end.

    python3 examples/make_dump.py bank > tmp/bank.dump
    tmp/main --stalls tmp/bank.dump

It prints the usual summary, then each *stall* with its own threads, and then those that they delay.

    5,003 threads in the dump
      5,003 wakeable
    No deadlock was found.

    == STALL 1: 1 wakeable thread delays 5,000 others ==

      #1 refresh
        waits for input or output on descriptor 7
      stack:
        spindle.park+0x30
        net.read+0x20
        rates.fetch+0x2c

    == STALL 2: a loop of 2 threads delays 0 others ==

      #2 debit
        waits to own lock savings, held by #3 credit
        or for a timeout, due in 86400.000s
      #3 credit
        waits to own lock checking, held by #2 debit
      stack of these 2 threads:
        spindle.park+0x30
        accounts.transfer+0x44

    == Delayed by stall 1 alone: 5,000 threads ==

      #4 http, #5 http, #6 http and 4,997 more
        wait to read lock rates, held by #1 refresh
      stack of these 5,000 threads:
        spindle.park+0x30
        rates.get+0x24
        http.serve+0x28

Waits to own or read a lock, to send and to join are *followed*. Receives aren't, since that's how a
thread idles or listens for a shutdown. **So a crowd that waits only to receive isn't explained.**

A wakeable thread is *delayed by* those that its followed waits wait for, whatever its timeout or
other waits. It isn't delayed if one of its waits is already satisfied, or if unlisted holders alone
could end a followed one. There are two kinds of stall.
- A *loop* is a largest set of threads that are all delayed by one another, and none of whose
  followed waits could end even if exited threads let go and all the others ran.
- A *head* isn't delayed, but delays a thread outside all loops. It's running, wakeable, stuck or
  exited. Heads of one kind with identical stacks are one stall, so an exhausted pool shows once.

A stall counts the threads outside all loops that it delays, directly or through one another, and
the stalls that count the most come first. A thread may count for several. With `--threads` as well,
each line of the list has a fifth field: `in stall 1`, `delayed by stall 1`, `delayed by several` or
`-`. A stall is no proof of a hang, so the exit code is the same as without `--stalls`.

## Limits
- A free lock, a free slot in a channel, or the leftover waiter of a thread that was just woken counts
  for a whole queue, though it could only serve one thread. So it can hide a stall or a knot.
- Telling knots or loops apart, and counting, may take quadratic time in any dump with thousands of
  knots, dead ends or stalls. Knots that would only form without the far-off timeouts cost nothing.
  [Size and speed](#size-and-speed) has examples.
- `--help` exits with 101 if its output can't be written, and a report whose reader has gone away ends
  with 141.
- A symbol with an empty name is printed as nothing, in place of its address.
- An exited thread's stale frame pointer can put "may be another thread's" on a sound stack, and so
  part it from identical ones.

## What's proved
The numbers in brackets are those of the rules in [NOTES.md](NOTES.md). The proofs rely on what Stet's
libraries claim of themselves.

**The classifications and counts** are proved from the decoded dump, up to where they're printed.
src/waking.stet says when a wait might end, and src/blocking.stet says who waits for whom.

They count any chance of waking, so a wakeable thread may still never wake. A far-off timeout counts,
and one free slot or one message in a channel counts for every thread that waits for it.
- Every thread gets exactly one classification, and is called running or exited just when it is (4).
- A sleeping thread with a pending timeout is called wakeable (1). So is one with a wait that's
  already satisfied, or that the outside world or a running or wakeable thread might satisfy. An
  unlisted holder counts too, except at a standstill (2).
- Threads that nothing could wake but one another are all called stuck, and no others are (3). The
  exit code that's chosen for a usable dump is 1 if there are any, and 0 if not, with or without
  `--stalls` (13).
- No thread is called wakeable at a standstill. A thread is only called frozen at a standstill
  (10), in a dump with an unlisted holder. The frozen threads are just the stuck ones that might wake
  if the unlisted holders could act.
- Each knot's threads all wait for one another, directly or through others of the knot. They would
  stay asleep even if exited threads let go, and all the other threads and the unlisted holders
  acted. Any threads of which that's true are called deadlocked, in one knot (5).
- A stuck thread that's neither deadlocked nor frozen is *held up* by each knot or exited thread that
  it waits for, directly or through other such threads. So a chain of waits ends at the first knot,
  and doesn't pass through a wakeable or frozen thread. The thread is called behind if a knot holds
  it up, and stranded if not. Its cause is named just when only one thing holds it up (5).
- The number of threads that each knot or exited thread holds up is exact, and no exited thread that
  holds any up is left out. The knots that hold up the most come first (5). A knot that waits for
  another adds nothing to that one's count, so a knot that "holds up 0 others" may still block some.
- Had the exited threads let go of everything, the same threads would form the same knots (8), and
  each stranded thread would be called wakeable or frozen (9). See src/letting_go.stet.
- A thread that's queued to read a lock with no owner waits for just the writers ahead of it.
- The graph of who waits for what grows in proportion to the threads, locks, channels, waits, holds
  and queued writers. The main loop of crossing off visits each node and edge once at most (7).

**The stalls** are proved from those classifications, up to where they're printed. src/stalling.stet
says who is delayed by whom, and what loops and heads are.
- A loop's threads are all delayed by one another, and none of their followed waits could end even
  if exited threads let go, and all the other threads and the unlisted holders acted (12). Any
  delayed threads of which that's true are in one loop.
- Every head is in a stall, and a stall that isn't a loop has only heads. Two heads share a stall
  just when they're of the same kind, and were decoded as having the same stack.
- Every delayed thread is in one loop or is counted by a stall, and only delayed threads are. Its
  stall is named just when only one counts it. Each count is exact, and the highest come first (11).

**Far-off timeouts** are proved up to where they're printed. That the reports then give the right
lines is only tested.
- The limit of 365 days tells them from the others, for any deadline and clock.
- One is found to matter just when nothing could wake its thread if none of them ever fired. So it
  always matters if its thread is asleep, and waits for nothing else (15).

**For any file,** however damaged, these parts of rule 6 are proved. Which files are refused is only
tested.
- The call that reads the whole input is only made if that begins with `SPINDUMP`. That anything else
  is refused at once is only tested.
- Lock, status and target words are unpacked as FORMAT.md says, and unpacking fails on just the bit
  patterns that it rules out. No input makes that, or reading the file's segments and symbols, panic.
- Following the pointers ends, however they loop. It either refuses the dump, or gives a decoded one
  that's as consistent as the proofs above need (src/well_formed.stet).
- Classifying the threads and finding the stalls end too. None of these three stages can index out
  of range, but they do panic on a dump that's too large, as described below.

## What's only tested
- That the decoded dump says what the file does, that a sound dump is accepted, and that a damaged
  one is refused, with the right reason. Random programs are compared with what's decoded from their
  dumps, and segments and symbols are laid out at random. Other damage is tried by example.
- That waking.stet and blocking.stet describe the runtime rightly. Random programs run on a working
  model of it, which goes on after the dump to see who really wakes, and who would if a knot or an
  exited thread were put right.
- That stalling.stet says what this page does. The stalls of random programs are compared with those
  of a slow model, and each loop stays asleep on the working model once its timeouts, receives, and
  input or output are taken away.
- That `--stalls` prints the same summary, and the same first four fields of the list (13).
- All that's printed. On random programs, each thread has to be under its own verdict in the report
  and the list, with the diagnosis's counts, and a wait's line has to name and count the right
  threads. So must each be under its own stall in the report on stalls. With stacks smashed at
  random, the sound ones have to be shown whole. Random names have to be cut in the right place. The
  rest of the wording, the grouping of stacks, and that printing doesn't crash are tried on examples
  and damaged dumps.
- That every sleeper has a line (15), and that a far-off timeout has one just where it matters. Random
  programs' lines are compared with who wakes on the working model without those timeouts. Their
  reports have to be otherwise the same with and without them.
- That a knot's or a loop's lines name its own threads first, that the order of waits splits no group,
  and that a stack shows the right groups, with its earliest timeout (14). Random crowds are compared
  with slow models.
- The order of dead ends, of knots that hold up equally many, and of stalls that count equally many.
- That main exits with the code that was chosen, or with 2 or 3.
- The whole command's speed. No bound is proved on the time that the other stages take.

## Size and speed
The sample takes 3 ms. With a million threads, it's a dump of 163 MB, and takes 1 s and 400 MB. The
whole dump is read into memory, and past about a billion waits and holds the command may panic.
The report is built in memory too. With 20,000 frames of a name that has to be cut, it's 5 MB.

Telling knots apart and counting behind them can take quadratic time, if thousands of separate knots
are nested in or chained to one another. The worst such dump in test/large.py has 5,000 threads, and
takes 0.3 s. With 50,000 it takes 26 s. Counting is quadratic if, for example, thousands of knots or
exited threads hold ends of one channel, and each of its waiters waits for a different one of them as
well. That takes 0.02 s with 5,000 threads, and 23 s with 200,000. Writers queued for a lock that as
many exited threads read take 3 s with 25,000 of each, if one of the writers is a knot.

With `--stalls`, a million threads in one chain, loop or pool take up to 1.8 times as long as
without. The shapes that are quadratic for knots can be so for loops and stalls.

## The code
A dump passes through these modules in src/, in order: `image` (the file), `decode` and `waits` (its
records), `queues` (which writers a reader is behind), `events` (the wait graph), `wait_graph` (the
worklist), `knots`, `roots` (numbering the knots and exited threads), `blame` and `groups` (who is
behind what), `standstill` (whether any thread can run), `diagnosis`, and `report` or `listing`.
`--stalls` adds `delays` (loops and heads) and `stalls` (grouping and counting) after `diagnosis`.
`report` asks `far_off` which timeouts matter, and `wording` whom each line names. `components` and
`chains` are helpers.

The main claims are on `diagnose`, in src/diagnosis.stet, and on `find`, in src/stalls.stet.
`well_formed`, `waking`, `blocking`, `stalling`, `letting_go` and the files that begin with `part of`
have only definitions and proofs.
