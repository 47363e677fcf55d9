"""Writes the dump of a made-up Spindle program to standard output.

    python3 make_dump.py PROGRAM [SIZE] > hung.dump

It follows FORMAT.md and shares nothing with the command, so it's a check on both.
"""
import struct
import sys
import zlib

RUNNING, ASLEEP, EXITED = 0, 2, 3
OWN, READ, SEND, RECEIVE, JOIN, IO = range(1, 7)
CODE, HEAP = 0x40_0000, 0x7F00_0000_0000
CLOCK_MS = 3_600_000


class Dump:
    def __init__(self):
        self.heap = bytearray()
        self.functions = {}
        self.names = []
        self.tails = {}  # For each queue's head, where its last link is.
        self.thread_list = self.new(0, 0)
        self.last_thread = self.thread_list
        self.thread_count = 0

    def new(self, *words, name=None):
        address = HEAP + len(self.heap)
        self.heap += struct.pack(f"<{len(words)}Q", *words)
        if name:
            self.names.append((address, 8 * len(words), name))
        return address

    def __getitem__(self, address):
        return struct.unpack_from("<Q", self.heap, address - HEAP)[0]

    def __setitem__(self, address, word):
        struct.pack_into("<Q", self.heap, address - HEAP, word)

    def lock(self, name=None):
        return self.new(0, 0, name=name)

    def channel(self, name=None, buffered=0, capacity=0):
        return self.new(buffered | capacity << 32, 0, 0, 0, name=name)

    def code(self, function):
        start = self.functions.setdefault(function, CODE + 0x100 * len(self.functions))
        return start + 4 * len(function)

    def thread(self, name, stack="work", state=ASLEEP, timeout_ms=None):
        """`stack` has the names of functions, innermost first."""
        frames = ["spindle.park"] * (state == ASLEEP) + stack.split()
        frame = 0
        for caller in reversed(frames[1:]):
            frame = self.new(frame, self.code(caller))
        self.thread_count += 1
        status = self.thread_count << 32 | (timeout_ms is not None) << 2 | state
        deadline = CLOCK_MS + (timeout_ms or 0)
        thread = self.new(0, status, deadline, self.code(frames[0]), frame, 0, 0, 0)
        self.heap += struct.pack("16s", name.encode())
        self[self.last_thread] = thread
        self.last_thread = thread
        return thread

    def hold(self, thread, tag, target):
        if tag == OWN:
            self[target] |= thread | 1
            return
        self[thread + 48] = self.new(target | tag, self[thread + 48])
        if tag == READ:
            self[target] = self[target] + 16 | 2
        else:
            self[target + 8] += 1 if tag == SEND else 1 << 32

    def wait(self, thread, tag, target):
        word = target << 4 | tag if tag == IO else target | tag
        waiter = self.new(word, thread, self[thread + 40], 0)
        self[thread + 40] = waiter
        if tag in (OWN, READ):
            self[target] |= 4
        if tag not in (JOIN, IO):
            head = target + {OWN: 8, READ: 8, SEND: 16, RECEIVE: 24}[tag]
            self[self.tails.get(head, head)] = waiter
            self.tails[head] = waiter + 24

    def file(self):
        symbols = [(start, 0x100, name) for name, start in self.functions.items()] + self.names
        parts = [struct.pack("<QQII", CLOCK_MS, self[self.thread_list], 1, len(symbols))]
        parts += [struct.pack("<QQ", HEAP, len(self.heap)), self.heap]
        for address, size, name in symbols:
            encoded = name.encode()
            parts.append(struct.pack("<QIH", address, size, len(encoded)) + encoded)
        body = b"".join(parts)
        return b"SPINDUMP" + struct.pack("<II", 1, zlib.crc32(body)) + body


def shop(dump, size):
    """A web shop with two separate deadlocks, and a lock that an exited thread never released."""
    config, stock, log = dump.lock("config"), dump.lock("stock"), dump.lock("log_file")
    orders, receipts = dump.channel("orders", 64, 64), dump.channel("receipts")
    connections = dump.channel("connections")

    main = dump.thread("main", "net.accept main")
    dump.hold(main, SEND, connections)
    dump.wait(main, IO, 3)

    # A writer has queued between one thread's two reads of the same lock.
    reload = dump.thread("reload", "config.replace config.watch")
    dump.wait(reload, OWN, config)
    pricing = dump.thread("pricing", "config.tax_rate prices.quote prices.refresh")
    dump.hold(pricing, READ, config)
    dump.wait(pricing, READ, config)

    # One thread sends while it holds the lock that the only receiver wants.
    packer = dump.thread("packer", "receipts.send stock.reserve orders.pack")
    mailer = dump.thread("mailer", "stock.level receipts.mail")
    dump.hold(packer, OWN, stock)
    dump.hold(packer, RECEIVE, orders)
    dump.hold(packer, SEND, receipts)
    dump.wait(packer, SEND, receipts)
    dump.hold(mailer, RECEIVE, receipts)
    dump.wait(mailer, OWN, stock)

    dump.hold(dump.thread("rotate", "log.rotate", EXITED), OWN, log)
    dump.wait(dump.thread("logger", "log.flush log.run"), OWN, log)
    dump.wait(dump.thread("health", "stock.level health.check", timeout_ms=1500), OWN, stock)
    dump.thread("metrics", "metrics.sum metrics.run", RUNNING)
    drain = dump.thread("drain", "spindle.select admin.drain")
    dump.wait(drain, JOIN, packer)
    dump.wait(drain, JOIN, pricing)

    for at in range(size):
        if at % 10 < 7:
            dump.wait(dump.thread("http", "config.get shop.browse http.serve"), READ, config)
        elif at % 10 < 9:
            buyer = dump.thread("http", "orders.submit shop.checkout http.serve")
            dump.hold(buyer, SEND, orders)
            dump.wait(buyer, SEND, orders)
        else:
            idle = dump.thread("http", "http.next http.serve")
            dump.hold(idle, RECEIVE, connections)
            dump.wait(idle, RECEIVE, connections)


def bank(dump, size):
    """A bank with no deadlock, but a lock that's held over a slow read, and a loop of two locks."""
    rates, checking, savings = dump.lock("rates"), dump.lock("checking"), dump.lock("savings")

    refresh = dump.thread("refresh", "net.read rates.fetch")
    dump.hold(refresh, OWN, rates)
    dump.wait(refresh, IO, 7)

    debit = dump.thread("debit", "accounts.transfer", timeout_ms=86_400_000)
    credit = dump.thread("credit", "accounts.transfer")
    dump.hold(debit, OWN, checking)
    dump.wait(debit, OWN, savings)
    dump.hold(credit, OWN, savings)
    dump.wait(credit, OWN, checking)

    for _ in range(size):
        dump.wait(dump.thread("http", "rates.get http.serve"), READ, rates)


PROGRAMS = {"shop": shop, "bank": bank}

if __name__ == "__main__":
    if len(sys.argv) not in (2, 3) or sys.argv[1] not in PROGRAMS:
        sys.exit(f"usage: make_dump.py {'|'.join(PROGRAMS)} [SIZE]")
    result = Dump()
    PROGRAMS[sys.argv[1]](result, int(sys.argv[2]) if len(sys.argv) == 3 else 5000)
    sys.stdout.buffer.write(result.file())
