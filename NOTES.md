# Notes
[README.md](README.md) defines the terms that are used here.

## Rules that must always hold
1. A thread with a pending timeout is never called deadlocked, or stuck in any other way. A timeout
   is pending even if it's far off, or overdue.
2. A thread that a running thread might wake, directly or through others, is never called stuck.
3. If the dump shows that nothing can ever wake a thread, it's reported as stuck.
4. Every thread gets exactly one classification.
5. Threads that merely wait behind a deadlock are listed apart from those that form it, and each
   knot's count of them is exact.
6. A damaged dump is refused with a reason. It never crashes or hangs the command.
7. Crossing off takes time in proportion to the number of threads, waits and holds.
8. The same threads form the same knots, whether or not exited threads let go of what they held.
9. A thread is called stranded only if it would be wakeable or frozen had the exited threads let go
   of everything.
10. If no thread is running or can be the first to wake, no thread is called wakeable. Otherwise, no
    thread is called frozen.
11. Every delayed thread is either in one loop or counted by at least one stall, and each count is
    exact.
12. A loop's threads could never wake but for their timeouts, receives, and input or output.
13. `--stalls` changes no classification, knot, dead end or exit code.
14. A stack's earliest timeout that isn't far off is always shown.
15. Every sleeping thread that a report lists has a line for what it waits for.

## Other rules
### Who waits for whom
- A thread that's queued for a lock waits for the lock's holders, and not for the rest of the queue.
  The exception is a reader of a lock with no owner, which waits for every writer ahead of it. So
  those writers can be part of a knot, and they delay the reader even if they only wait for unlisted
  holders.
- An exited thread's hold on a lock always counts. Its end of a channel only counts if exited threads
  hold every end on that side, and then each of them is a cause. While any other thread holds one,
  even the waiter itself, their ends are no way out of a knot, don't make a cause `several`, and add
  to no dead end's count.
- Knots, dead ends, causes and counts are worked out as if the unlisted holders could act, even at a
  standstill.
- A cycle that has a way out isn't a knot. It's behind another knot if the way out is through that
  one, stranded if it's through an exited thread's lock, and frozen if it's through an unlisted holder
  at a standstill. A cycle that waits for another knot, but would outlast it, is a knot too.
- A wait for input or output is never taken to be already satisfied.

### Order
- Knots and dead ends are each ordered by how many threads they hold up, and then by their first
  threads in the dump.
- Stalls that count equally many are ordered by how many threads they have, and then by their first
  threads in the dump.

### What a report shows
- An exited thread only appears in the report if something waits for it, or for a lock or a side of
  a channel that it holds. Its stack is only shown if it's a head.
- Stacks are identical if they have the same addresses, and end alike: complete, cut short, or at the
  same shared frame.
- Where one thread's stack runs into another's, the dump doesn't say which has the bad pointer. So
  both go on, with a warning that the rest may be another thread's. What they share is printed once,
  and later stacks refer to it.
- A group's waits are in the order of its first thread in the dump. A wait that a thread lists twice
  counts twice, and readers that are behind different writers have different waits. No timeout splits
  a group under one heading.
- Of groups that are equally large, the first in the dump comes first. The sixth that's shown is the
  first that has the stack's earliest timeout. Any other timeout, even a far-off one that matters, may
  be among the threads "with other waits".
- A stack's earliest timeout is that of its sleeping threads under one heading. A running thread's
  leftover timer isn't shown.
- A group of several threads gets "for timeouts, the first …" even if only one of them has a timeout
  that isn't far off.
- A wait's line names three of the threads in its way at most, and counts the rest.
  - It chooses the deadlocked first, then those that are behind or stranded, then the exited, and
    then the others, which include the frozen. A lock's exited readers rank with the deadlocked.
  - It names holders in that order, and the writers ahead of a reader in the queue's order.
  - Under a knot's or a loop's heading, it does that for that knot's or loop's own threads first, and
    then for the others. So a knot's thread that's listed as a stall's head may not name its knot's own.
- Control characters and invalid UTF-8 in a name are printed as U+FFFD, and each of those counts as
  one of the name's 256 characters.

### Damage that goes unnoticed
- Locks and channels that no waiter or hold points to aren't read, so damage to them isn't noticed.
  That includes a lock that has an owner, if no thread lists a wait for it.
- Damage isn't noticed in a thread's name after its first zero, or in the queue link of a waiter
  that's in no queue.
- A bad pointer to a frame goes unnoticed if it's null, or leads to memory in the dump that nothing
  else uses. The stack is then wrong from there on, with no warning.
