// Programs in which more threads are in a wait's way than its line can name, for tests.
import random
import ./worlds { Fiber, World }

// Draws threads that crowd around two locks and a channel.
pub fn crowded_world(edit rng: random.Rng) -> World {
  holds: List<worlds.Aim> = [:share(0), :share(1), :send(0), :receive(0)]
  waits: List<worlds.Aim> = holds + [:own(0), :own(0), :own(1), :own(1)]
  fibers = List.filled_by(16, _ => {
    held = holds.filter(_ => rng.below(4) == 0)
    if rng.below(12) == 0 { return Fiber { phase: :exited, holds: held } }
    Fiber {
      holds: held,
      waits: List.filled_by(1 + rng.below(2), _ => waits[rng.below(waits.size)]),
      deadline_ms: if rng.below(2) == 0 { 60_000 } else { none },
      asleep_since: rng.below(16),
    }
  })

  World { fibers }
}

// Returns the threads that the line for one of the world's queued waits has to name or count.
// Writers are in the queue's order, and holders in the world's.
pub fn threads_in_the_way(world: World, place: Int) -> Set<Int> {
  queue = world.queue()
  held: worlds.Aim = match queue[place].1 {
    :share(lock) =>
      return Set.of(queue[..place].filter(((_, aim)) => aim == :own(lock)).map(((id, _)) => id))
    :own(lock) => :share(lock)
    :send(channel) => :receive(channel)
    :receive(channel) => :send(channel)
    :join(_) | :io(_) => panic("a crowded world has no such wait")
  }

  Set.of(List.filled_by(world.fibers.size, id => id).filter(id => world.fibers[id].holds.has(held)))
}
