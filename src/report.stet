// Writes the report for a person: the knots, then what's stuck behind them, and then the rest.
// The report on stalls has the same summary, then the stalls, and then what they delay.
import ./arranging { WaitGroup }
import ./diagnosis { Class, Diagnosis, Verdict }
import ./far_off { unless_far_off }
import ./image { Image }
import ./naming { Naming }
import ./snapshot { Snapshot, Stack }
import ./stalls { Role, Stall, Stalls }
import ./well_formed { is_well_formed }
import ./wording { Wording }

type Report {
  program: read Snapshot,
  clock_ms: u64,
  far_off_matters: List<Bool>,  // For each thread.
  naming: Naming,
  words: Wording,
  text: Text = "",
  shown_frames: Set<u64> = Set(),
}

// `cycle_of` gives the knot or the loop that each thread will be listed in, if any. A knot or a
// loop has a heading to itself, so any thread under a heading tells whether it's one of those.
fn Report.new(
  dump: Image,
  program: Snapshot,
  found: Diagnosis,
  take cycle_of: List<u32?>,
) -> Report {
  proved require is_well_formed(program)

  Report {
    program,
    clock_ms: dump.clock_ms,
    far_off_matters: far_off.flag_mattering(program, dump.clock_ms),
    naming: Naming.new(program, found.verdicts, cycle_of),
    words: Wording { dump, program },
  }
}

// The threads that have each verdict, or each role.
type Buckets<K: Key> { threads: Map<K, List<u32>> }

fn buckets_by<K: Key + Copy>(keys: [K]) -> Buckets<K> {
  Buckets { threads: List.filled_by(keys.size, at => u32(at)).group_by(at => keys[at]) }
}

fn Buckets.of(self, key: K) -> [u32] {
  if @threads.get(key) is some(threads) { threads } else { [] }
}

pub fn of(dump: Image, program: Snapshot, found: Diagnosis) -> Text {
  proved require is_well_formed(program)

  buckets = buckets_by(found.verdicts)
  knot_of = found.verdicts.map(verdict => if verdict is :deadlocked(at) { u32(at) } else { none })
  var report = Report.new(dump, program, found, knot_of)
  report.summary(found)
  report.deadlocks(found, buckets)
  report.dead_ends(found, buckets)
  report.section("Frozen", buckets.of(:frozen))

  timed = buckets.of(:wakeable).filter(at => report.deadline_ms(at) is not none)
  untimed = buckets.of(:wakeable).filter(at => report.deadline_ms(at) is none)
  report.section("Asleep with a timeout", timed)
  report.section("Asleep, but might be woken", untimed)
  report.section("Running", buckets.of(:running))
  report.text
}

pub fn of_stalls(dump: Image, program: Snapshot, found: Diagnosis, stalled: Stalls) -> Text {
  proved require is_well_formed(program)

  loop_of = stalled.roles.map(role => {
    if role is :member(at) and stalled.stalls[at].kind is :loop { u32(at) } else { none }
  })

  var report = Report.new(dump, program, found, loop_of)
  report.summary(found)
  if stalled.stalls.is_empty() { report.text.add("No stall was found.\n") }
  for at, stall in stalled.stalls { report.stall(at + 1, stall) }

  buckets = buckets_by(stalled.roles)
  for at in 0..stalled.stalls.size {
    report.section("Delayed by stall {at + 1} alone", buckets.of(:delayed(at)))
  }

  report.section("Delayed by several stalls", buckets.of(:delayed(none)))
  report.text
}

fn Report.deadline_ms(self, thread: u32) -> u64? {
  unless_far_off(@program.threads[thread].deadline_ms, @clock_ms)
}

fn thread_count(count: Int) -> Text { count.with_noun("thread") }

fn Report.summary(edit self, found: Diagnosis) {
  @text.add("{thread_count(found.verdicts.size)} in the dump\n")
  width = found.verdicts.size.with_commas().size
  for class in Class.all {
    count = found.verdicts.count(verdict => verdict.class() == class)
    if count == 0 { continue }
    meaning = match class {
      :deadlocked => ", in {found.knots.size.with_noun("knot")}"
      :behind => " a deadlock"
      :stranded => " by a thread that exited"
      :frozen => ", as no thread can run"
      :wakeable | :running | :exited => ""
    }

    @text.add("  {count.with_commas().pad_start(width)} {class.name}{meaning}\n")
  }

  if found.knots.is_empty() and not found.verdicts.has(:frozen) {
    @text.add("No deadlock was found.\n")
  }
}

fn Report.deadlocks(edit self, found: Diagnosis, buckets: Buckets<Verdict>) {
  for at, knot in found.knots {
    members = thread_count(knot.threads.size)
    others = knot.held_up.with_noun("other")
    @heading("DEADLOCK: knot {at + 1} has {members}, and holds up {others}")
    @stacks(knot.threads)
  }

  for at in 0..found.knots.size {
    @section("Stuck behind knot {at + 1} alone", buckets.of(:behind(at)))
  }

  @section(
    "Stuck behind a knot, and also another knot or an exited thread",
    buckets.of(:behind(none)),
  )
}

fn Report.dead_ends(edit self, found: Diagnosis, buckets: Buckets<Verdict>) {
  for at, dead_end in found.dead_ends {
    @heading("DEAD END: {@words.thread(dead_end.thread)} holds up {thread_count(dead_end.held_up)}")
    @stacks(buckets.of(:stranded(at)))
  }

  @section("Stranded by several exited threads", buckets.of(:stranded(none)))
}

fn Report.stall(edit self, number: Int, stall: Stall) {
  size = stall.threads.size
  subject = match stall.kind {
    :loop => "a loop of {thread_count(size)} delays"
    :heads(kind) => size.with_noun("{kind.name} thread delays", "{kind.name} threads delay")
  }

  @heading("STALL {number}: {subject} {stall.delayed.with_noun("other")}")
  @stacks(stall.threads)
}

fn Report.heading(edit self, title: Str) { @text.add("\n== {title} ==\n") }

fn Report.section(edit self, title: Str, threads: [u32]) {
  if threads.is_empty() { return }
  @heading("{title}: {thread_count(threads.size)}")
  @stacks(threads)
}

// Prints each distinct stack once, below the threads that have it. The commonest comes first.
fn Report.stacks(edit self, threads: [u32]) {
  for alike in arranging.by_stack(@program, threads) {
    @text.add("\n")
    first = @program.threads[alike[0]]
    if first.state is :asleep { @sleepers(alike) } else { @names(alike) }

    @text.add(
      if alike.size == 1 { "  stack:\n" } else { "  stack of these {thread_count(alike.size)}:\n" }
    )
    var rest = @frames(@program.stacks[first.stack])
    while rest is some(frame) { rest = @frames(@program.shared_stacks[frame]) }
  }
}

fn Report.names(edit self, threads: [u32]) {
  @text.add("  {@words.crowd(naming.first_of(threads))}\n")
}

// Prints a stack's own frames, and returns the shared frame to go on from, if there is one. Any
// number of stacks may run into one long one, so what they share is only printed the first time.
fn Report.frames(edit self, stack: Stack) -> u64? {
  for address in stack.frames { @text.add("    {@words.address(address)}\n") }
  match stack.ending {
    :complete => {}
    :unreadable => @text.add("    (the rest is unreadable)\n")
    :shared(frame) => {
      @text.add("    (the rest, from the frame at 0x{frame.hex(1)}, may be another thread's")
      if @shown_frames.add(frame) {
        @text.add(")\n")
        return frame
      }

      @text.add(", and is shown above)\n")
    }
  }

  none
}

// Prints who waits for what, for threads that have one stack. A knot or a loop leaves none out.
fn Report.sleepers(edit self, threads: [u32]) {
  var groups = arranging.by_waits(@program, @clock_ms, threads)
  if not @naming.is_in_cycle(threads[0]) { arranging.abridge(edit groups) }
  for group in groups { @wait_group(group) }

  left_out = threads.size - groups.sum(group => group.threads.size)
  if left_out > 0 {
    @text.add("  and {thread_count(left_out)} with other waits\n")
  }
}

fn Report.wait_group(edit self, group: WaitGroup) {
  @names(group.threads)
  first = group.threads[0]
  var lead: Str = if group.threads.size == 1 { "waits" } else { "wait" }
  for wait in @program.threads[first].waits {
    crowd = @naming.in_the_way(first, wait)
    @text.add("    {lead} {@words.wait(wait, crowd)}\n")
    lead = "or"
  }

  if @timeout(group) is some(timeout) { @text.add("    {lead} for {timeout}\n") }
}

// Returns the words for a group's timeout, if it has one that's shown.
fn Report.timeout(self, group: WaitGroup) -> Text? {
  if group.deadline_ms is some(deadline_ms) {
    which = if group.threads.size == 1 { "a timeout," } else { "timeouts, the first" }
    return "{which} {@words.timeout(deadline_ms)}"
  }

  if group.threads.any(at => @far_off_matters[at]) { "a far-off timeout" } else { none }
}
