import ./loading { with_decoded }
import ./worlds { Aim, Fiber, World }

// Returns the writers that each thread's only wait is noted as being behind.
fn writers_ahead(fibers: List<Fiber>) -> List<List<u32>> {
  with_decoded(World { fibers }.memory(), (_, program) => {
    program.threads.map(thread => {
      [:share_after(_, nearest)] = thread.waits else return List<u32>()
      program.writers[program.writers[nearest].first..nearest + 1].map(writer => writer.thread)
    })
  })
}

test "in every short queue, a reader is behind just its own lock's earlier writers" {
  aims = [Aim.own(0), :share(0), :own(1), :share(1)]
  has_owner = each(false, true)
  for choices in 0..1 << 10 {
    // The queues are in the opposite order to the threads.
    waits = List.filled_by(5, id => aims[(choices >> (2 * id)) & 3])
    var fibers = List.filled_by(5, id => Fiber { waits: [waits[id]], asleep_since: -id })
    fibers.push(Fiber { phase: :ready, holds: [if has_owner { :own(0) } else { :share(0) }] })

    var expected = List.filled(6, List<u32>())
    for id, wait in waits {
      :share(lock) = wait else continue
      if has_owner and lock == 0 { continue }
      for ahead in reverse id + 1..5 {
        if waits[ahead] == :own(lock) { expected[id].push(u32(ahead)) }
      }
    }

    expect writers_ahead(fibers) == expected
  }
}
