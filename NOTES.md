# Notes

## Rules that must always hold
1. A thread with a pending timeout is never called deadlocked, or stuck in any other way. A timeout
   is pending even if it's far off, or overdue.
2. Nor is a thread that a running thread might wake, directly or through other threads.
3. If the dump shows that nothing can ever wake a thread, it's reported as stuck.
4. Every thread gets exactly one classification.
5. Threads that merely wait behind a deadlock are listed apart from those that form it, and each
   knot's count of them is exact.
6. A damaged dump is refused with a reason. It never crashes or hangs the command.
7. Crossing off takes time in proportion to the number of threads, waits and holds.
8. The same threads form the same knots, whether or not exited threads let go of what they held.
9. A thread is called stranded only if it would be wakeable or frozen had the exited threads let go
   of everything.
10. If no thread is running or can be the first to wake, no thread is called wakeable.
11. If any thread is running or can be the first to wake, no thread is called frozen.
12. Every delayed thread is either in one loop or counted by at least one stall, and each count is
    exact.
13. A loop's threads could never wake but for their timeouts, receives, and input or output.
14. `--stalls` changes no classification, knot, dead end or exit code.
15. A stack's earliest timeout that isn't far off is always shown.
16. Every sleeping thread that a report lists has a line for what it waits for.

## Other rules
- A knot is a largest set of sleeping threads that all wait for one another, directly or not, and
  that would stay asleep even if the exited threads let go of everything and all the others ran. So a
  cycle with a way out through another knot is only behind that knot, and a cycle that would outlast
  the other knot is a knot too.
- A thread that's stuck only because others exited while they held something is called stranded, and
  not deadlocked.
- A channel end or a read hold that no thread lists is taken to be in running hands, except at a
  standstill. That can hide a real deadlock, but never invents one.
- Knots, dead ends, causes and counts are worked out as if the unlisted holders could act, even at a
  standstill. So a cycle with a way out through one is frozen, and not a knot.
- "No deadlock was found." is printed if no thread is deadlocked or frozen, even if some are stranded.
- A thread that's queued for a lock waits for the lock's holders, and not for the rest of the queue.
  The exception is a reader of a lock with no owner, which waits for every writer ahead of it. So
  those writers can be part of a knot.
- While a thread that hasn't exited, even the waiter itself, holds an end on the side of a channel
  that a wait needs, the ends that exited threads hold there count for nothing. They're no way out of
  a knot, don't make a cause `several`, and add to no dead end's count. If exited threads hold every
  end on that side, each is a cause.
- An exited thread's hold on a lock always counts. So a cycle with a way out through a lock that one
  owns is stranded.
- A knot holds up the threads that are called behind and wait for it, directly or through one
  another. It isn't blamed for another knot's threads, or for those that only wait for that one.
- Knots are numbered by how many threads they hold up, and then by their first threads in the dump.
  Exited threads that hold others up are listed in that order too.
- The *followed* waits are those to own or read a lock, to send, and to join. A wakeable thread is
  *delayed by* each thread that they wait for, whatever its timeout or other waits. It isn't delayed
  if any of its waits is already satisfied, or if unlisted holders alone could end a followed one.
- A wait for input or output is never taken to be already satisfied. And a reader is delayed by the
  writers ahead of it even if they only wait for unlisted holders.
- A *loop* is a largest set of threads that are all delayed by one another, directly or through
  others of the set, and none of whose followed waits could end even if the exited threads let go
  and all the others ran. It may be one thread. Each loop is a stall.
- A *head* isn't delayed, but delays a thread outside all loops. So a thread that only delays a loop
  is in no stall. Heads of one kind (running, wakeable, stuck or exited) with identical stacks form
  one stall.
- A stall counts the threads outside all loops that its own threads delay, directly or through
  other such threads. Stalls are numbered by that count, then by how many threads they have, and
  then by their first threads in the dump.
- Every wait of a loop is spelled out, as a knot's are, but only five different ones of a stall's
  heads.
- A timeout is *far off* if it's due more than 365 days after the dump's clock. Reports put its
  thread in the same section and group as one with no timeout.
- Whether a far-off timeout matters is judged with all of them gone at once. So if two threads in a
  cycle each have one, both matter, and so does that of a thread that would only be behind them.
- Threads have the same waits if those differ only in order, and their lines are in the order of the
  first of them in the dump. A wait that a thread lists twice counts twice, and readers that are
  behind different writers have different waits.
- Outside a knot or a loop, a stack shows the five largest groups of threads with the same waits, and
  of those that tie, the first in the dump. If none of them has the stack's earliest timeout that
  isn't far off, the first group that has it is shown as a sixth. Any other timeout, even a far-off
  one that matters, may be among the threads "with other waits".
- A stack's earliest timeout is that of its sleeping threads under one heading. A running thread's
  leftover timer isn't shown.
- Threads that share their waits' lines get "for timeouts, the first …" even if only one of them has
  a timeout that isn't far off.
- Where one thread's stack runs into another's, the dump doesn't say which has the bad pointer. So
  both go on, with a warning that the rest may be another thread's. What they share is printed once,
  and later stacks refer to it.
- Stacks are identical if they have the same addresses, and end alike: complete, cut short, or at the
  same shared frame.
- An exited thread only appears in the report if something waits for it, or for a lock or a side of
  a channel that it holds. Its stack is only shown if it's a head.
- A wait's line names three holders at most, and counts the rest. A channel's are in this order:
  deadlocked, behind or stranded, exited, and the others, which include the frozen. A lock's exited
  readers rank with the deadlocked. It keeps to three even if exited holders are then only counted.
- A reader's line names three of the writers ahead of it at most, in the queue's order. It chooses
  the deadlocked ones first, and then those that are behind or stranded.
- Under a knot's or a loop's heading, a line names that knot's or loop's own threads first, and then
  the others, three in all at most. Each part is chosen and ordered as above. No other heading does
  that, so a knot's thread that's listed as a stall's head may not name its knot's own.
- Locks and channels that no waiter or hold points to aren't read, so damage to them isn't noticed.
  That includes a lock that has an owner, if no thread lists a wait for it.
- Nor is damage noticed in a thread's name after its first zero, or in the queue link of a waiter
  that's in no queue.
- A bad pointer to a frame goes unnoticed if it's null, or leads to memory in the dump that nothing
  else uses. The stack is then wrong from there on, with no warning.
- Control characters and invalid UTF-8 in a name are printed as U+FFFD, and each of those counts as
  one of the name's 256 characters.
- Telling knots or loops apart, and counting, may take quadratic time in a dump with thousands of
  knots, dead ends or stalls. Knots that would only form without the far-off timeouts cost nothing.
