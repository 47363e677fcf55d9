#!/usr/bin/env python3
"""Runs the built program, $PROGRAM, on large dumps in shapes that would make careless code take
quadratic time or overflow its stack. An argument replaces the usual number of threads."""
import os
import subprocess
import sys
import time

sys.dont_write_bytecode = True
sys.path.insert(0, os.path.join(os.path.dirname(os.path.abspath(__file__)), "..", "examples"))
from make_dump import Dump, EXITED, IO, JOIN, OWN, READ, RECEIVE, RUNNING, SEND

USUAL_SIZE = int(sys.argv[1]) if len(sys.argv) > 1 else 200_000
SHAPES = []


def shape(*options, exit_code, n=USUAL_SIZE):
    """Marks a function that builds a dump of about n threads, and returns lines that its report has
    to have."""

    def add(build):
        SHAPES.append((build, n, options, exit_code))
        return build

    return add


def diners(dump, n, first_timeout_ms=None):
    forks = [dump.lock() for _ in range(n)]
    for at in range(n):
        thread = dump.thread("diner", timeout_ms=None if at else first_timeout_ms)
        dump.hold(thread, OWN, forks[at])
        dump.wait(thread, OWN, forks[at - 1])


def self_joiner(dump):
    thread = dump.thread("knot")
    dump.wait(thread, JOIN, thread)
    return thread


def take_turns(dump, n, reader):
    """Queues writers and readers by turns, for a lock that `reader` holds."""
    lock = dump.lock()
    dump.hold(reader, READ, lock)
    for at in range(n):
        dump.wait(dump.thread("user"), READ if at % 2 else OWN, lock)


@shape(exit_code=1)
def ring(dump, n):
    """One knot, of dining philosophers."""
    diners(dump, n)
    return [f"knot 1 has {n:,} threads, and holds up 0 others"]


@shape(exit_code=0)
def chain(dump, n):
    """Each thread joins the next, so a sweep in the dump's order would free one at a time."""
    threads = [dump.thread("link") for _ in range(n)] + [dump.thread("last", state=RUNNING)]
    for at in range(n):
        dump.wait(threads[at], JOIN, threads[at + 1])
    return [f" {n:,} wakeable", "No deadlock was found."]


@shape(exit_code=1)
def crowd(dump, n):
    """Many knots hold ends of one channel, and as many threads wait on it."""
    results = dump.channel()
    for _ in range(n // 2):
        dump.hold(self_joiner(dump), SEND, results)
        dump.wait(dump.thread("waiter"), RECEIVE, results)
    return [f"knot {n // 2} has 1 thread, and holds up {n // 2:,} others"]


@shape(exit_code=1)
def queue(dump, n):
    """Writers and readers take turns in one lock's queue, behind a knot."""
    take_turns(dump, n, self_joiner(dump))
    return [f"knot 1 has 1 thread, and holds up {n:,} others"]


@shape(exit_code=1)
def relockers(dump, n):
    """One knot, of readers that want to own their lock, or to read it again behind the writers."""
    lock = dump.lock()
    for at in range(n):
        thread = dump.thread("user")
        dump.hold(thread, READ, lock)
        dump.wait(thread, READ if at % 2 else OWN, lock)
    return [f"queued behind #1 user, #3 user, #5 user and {n // 2 - 3:,} more"]


@shape(exit_code=1)
def leftovers(dump, n):
    """A knot runs through a channel, and many exited threads hold ends ahead of its workers'."""
    table, results, collector = dump.lock(), dump.channel(), dump.thread("collector")
    dump.hold(collector, OWN, table)
    dump.wait(collector, RECEIVE, results)
    for _ in range(n // 4):
        dump.hold(dump.thread("helper", state=EXITED), SEND, results)
    for _ in range(n // 4):
        worker = dump.thread("worker")
        dump.hold(worker, SEND, results)
        dump.wait(worker, OWN, table)
    for _ in range(n // 2):
        dump.wait(dump.thread("http"), OWN, table)
    return [f"knot 1 has {n // 4 + 1:,} threads, and holds up {n // 2:,} others"]


@shape(exit_code=1)
def frozen(dump, n):
    """Only unlisted holders could wake anyone, and one thread fills both queues of a channel."""
    jobs, echo, chooser = dump.channel(), dump.channel(), dump.thread("chooser")
    dump[jobs + 8] = dump[echo + 8] = 1 | 1 << 32
    for _ in range(n):
        dump.wait(dump.thread("worker"), RECEIVE, jobs)
        dump.wait(chooser, SEND, echo)
        dump.wait(chooser, RECEIVE, echo)
    return [f"== Frozen: {n + 1:,} threads =="]


@shape(exit_code=0)
def idle(dump, n):
    """Workers that wait forever by a huge timeout, and one among them that doesn't."""
    jobs = dump.channel()
    dump.hold(dump.thread("main", state=RUNNING), SEND, jobs)
    for at in range(n + 1):
        worker = dump.thread("worker", timeout_ms=1000 if at == n // 2 else 2**63 + at)
        dump.wait(worker, RECEIVE, jobs)
    return ["with a timeout: 1 thread ==", "due in 1.000s", f"might be woken: {n:,} threads =="]


@shape(exit_code=0)
def connections(dump, n):
    """Each thread reads from its own descriptor, and the last has the earliest timeout."""
    for at in range(n):
        dump.wait(dump.thread("conn", timeout_ms=n - at), IO, at)
    return [f"due in 0.001s\n  and {n - 6:,} threads with other waits"]


@shape(exit_code=0)
def selectors(dump, n):
    """Two threads wait for the same n descriptors, in opposite orders."""
    for order in (range(n), reversed(range(n))):
        thread = dump.thread("poll")
        for at in order:
            dump.wait(thread, IO, at)
    return [f"#1 poll and #2 poll\n    wait for input or output on descriptor {n - 1}\n"]


@shape(exit_code=0)
def patient(dump, n):
    """But for its far-off timeouts, this would be n / 2 knots, each with one more thread behind it
    than the last. Counting those would take quadratic time."""
    last = None
    for _ in range(n // 2):
        sleeper, waiter = dump.thread("sleeper", timeout_ms=2**63), dump.thread("rung")
        dump.wait(waiter, JOIN, sleeper)
        dump.wait(waiter, JOIN, last or sleeper)
        last = waiter
    return [f" and {n // 2 - 3:,} more\n    wait for a far-off timeout\n"]


@shape(exit_code=0)
def deep(dump, n):
    """One stack with n frames."""
    dump.thread("recursion", "again " * n, RUNNING)
    return ["    again+0x14\n" * n]


@shape(exit_code=0, n=20_000)
def wordy(dump, n):
    """One stack with n frames of a function whose name has 65,000 letters."""
    dump.thread("recursion", "again " * n, RUNNING)
    dump.functions["a" * 65_000] = dump.functions.pop("again")
    return [f"    {'a' * 256}...+0x14\n" * n]


@shape(exit_code=0)
def merged(dump, n):
    """One deep stack, and a thread with a bad pointer into each of its frames."""
    frame = dump[dump.thread("recursion", "again " * n, RUNNING) + 32]
    while frame:
        dump[dump.thread("smashed", state=RUNNING) + 32] = frame
        frame = dump[frame]
    return [f"Running: {n:,} threads", "may be another thread's)\n    again+0x14\n\n"]


# The next two do take quadratic time, so they run with the thousands of threads in SPEC.md.


@shape(exit_code=1, n=5000)
def ladder(dump, n):
    """Each waiter is behind one more knot than the last."""
    last = self_joiner(dump)
    for _ in range(n // 2):
        waiter = dump.thread("rung")
        dump.wait(waiter, JOIN, last)
        dump.wait(waiter, JOIN, self_joiner(dump))
        last = waiter
    return [f"knot 1 has 1 thread, and holds up {n // 2:,} others"]


@shape(exit_code=1, n=5000)
def onion(dump, n):
    """One tangle of knots, in which each only shows once the one before is taken out."""
    hub, hub_lock, last = dump.thread("hub"), dump.lock(), self_joiner(dump)
    dump.wait(hub, OWN, hub_lock)
    for _ in range(n // 2):
        lock, upgrader, chooser = dump.lock(), dump.thread("upgrader"), dump.thread("chooser")
        dump.hold(upgrader, READ, hub_lock)
        dump.hold(upgrader, READ, lock)
        dump.hold(chooser, READ, lock)
        dump.wait(upgrader, OWN, lock)
        dump.wait(chooser, JOIN, last)
        dump.wait(chooser, JOIN, hub)
        last = upgrader
    return [f" {n // 2 + 1:,} deadlocked, in {n // 2 + 1:,} knots"]


@shape("--stalls", exit_code=0)
def delayed_chain(dump, n):
    """A chain of joins, which has one head."""
    chain(dump, n)
    return [f"STALL 1: 1 running thread delays {n:,} others"]


@shape("--stalls", exit_code=0)
def loop(dump, n):
    """Dining philosophers, of whom one has a timeout."""
    diners(dump, n, first_timeout_ms=1000)
    return [f"STALL 1: a loop of {n:,} threads delays 0 others"]


@shape("--stalls", exit_code=0)
def many_loops(dump, n):
    """Each thread is a loop by itself, and its line has to find it among a channel's holders."""
    gossip = dump.channel()
    for _ in range(n):
        thread = self_joiner(dump)
        dump.hold(thread, SEND, gossip)
        dump.wait(thread, RECEIVE, gossip)
    dump.hold(dump.thread("main", state=RUNNING), SEND, gossip)
    return [f"sending ends are with #{n} knot, #1 knot, #2 knot and {n - 2:,} more"]


@shape("--stalls", exit_code=0)
def pool(dump, n):
    """Every worker is busy with a read, and as many threads wait to hand one a job."""
    jobs = dump.channel()
    for at in range(n // 2):
        worker = dump.thread("worker")
        dump.hold(worker, RECEIVE, jobs)
        dump.wait(worker, IO, at)
        dump.wait(dump.thread("http"), SEND, jobs)
    return [f"STALL 1: {n // 2:,} wakeable threads delay {n // 2:,} others"]


@shape("--stalls", exit_code=0)
def motley(dump, n):
    """A pool whose workers all have different stacks, so that each is a stall."""
    jobs = dump.channel()
    for at in range(n // 2):
        dump.hold(dump.thread("worker", f"job{at}", RUNNING), RECEIVE, jobs)
        dump.wait(dump.thread("http"), SEND, jobs)
    return [f"STALL {n // 2}: 1 running thread delays {n // 2:,} others"]


@shape("--stalls", exit_code=0)
def convoy(dump, n):
    """Writers and readers take turns in one lock's queue, behind a running reader."""
    take_turns(dump, n, dump.thread("scan", state=RUNNING))
    return [f"STALL 1: 1 running thread delays {n:,} others"]


def check(build, n, options, exit_code):
    dump = Dump()
    expected = build(dump, n)
    file = dump.file()
    command = [os.environ["PROGRAM"], *options]
    start = time.monotonic()
    run = subprocess.run(command, input=file, capture_output=True, timeout=30)
    print(f"{build.__name__}: {n:,} in {time.monotonic() - start:.2f}s")
    assert run.returncode == exit_code, run.stderr
    report = run.stdout.decode()
    for line in expected:
        assert line in report, f"{build.__name__} lacks {line[:80]!r}"


for each in SHAPES:
    check(*each)
