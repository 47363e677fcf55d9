// A slow and obvious way to find the stalls, for tests. It works on a world and not on its dump,
// and finds loops by trying every set of delayed threads.
import ./diagnosis { Verdict }
import ./stalls { HeadKind, Kind, Role, Stall, Stalls }
import ./worlds { Aim, World }

fn has_exited(world: World, id: Int) -> Bool { world.fibers[id].phase is :exited }

fn threads_where(world: World, passes: fn(Int) -> Bool) -> List<Int> {
  List.filled_by(world.fibers.size, id => id).filter(id => passes(id))
}

fn holders(world: World, aim: Aim) -> List<Int> {
  threads_where(world, id => world.fibers[id].holds.has(aim))
}

// One wait. Sending needs any one of the threads that it waits for, and the others need them all.
data Need { aim: Aim, threads: List<Int>, has_unlisted: Bool = false, is_satisfied: Bool = false }

fn need_at(world: World, queue: [(Int, Aim)], at: Int) -> Need {
  (id, aim) = queue[at]
  var need = Need { aim, threads: [] }
  match aim {
    :own(lock) => {
      need.threads = holders(world, aim) + holders(world, :share(lock))
      need.has_unlisted = world.unlisted_count(:share(lock)) > 0
    }
    :share(lock) => {
      ahead = queue[..at].filter(((_, other)) => other == :own(lock)).map(((writer, _)) => writer)
      owners = holders(world, :own(lock))
      need.threads = if owners.is_empty() { ahead } else { owners }
    }
    :send(channel) | :receive(channel) => {
      opposite = if aim is :send(_) { Aim.receive(channel) } else { Aim.send(channel) }
      ends = holders(world, opposite)
      all_exited = ends.all(holder => has_exited(world, holder))
      need.threads = ends.filter(holder => all_exited or not has_exited(world, holder))
      need.has_unlisted = world.unlisted_count(opposite) > 0
      pipe = world.channels[channel]
      need.is_satisfied = pipe.buffered != (if aim is :send(_) { pipe.capacity } else { 0 })
        or queue.any(((other, wanted)) => other != id and wanted == opposite)
    }
    :join(thread) => if not has_exited(world, thread) { need.threads.push(thread) }
    :io(_) => return need
  }

  if need.threads.is_empty() and not need.has_unlisted { need.is_satisfied = true }
  need
}

// Whether a followed wait could end if the unlisted holders and these threads did all they could.
fn could_end(need: Need, helps: fn(Int) -> Bool) -> Bool {
  if need.aim is :send(_) {
    need.has_unlisted or need.threads.any(id => helps(id))
  } else {
    need.threads.all(id => helps(id))
  }
}

// Returns a thread's followed waits if it's delayed, and nothing if not.
fn delaying_needs(world: World, verdict: Verdict, id: Int) -> List<Need> {
  queue = world.queue()
  needs = List
    .filled_by(queue.size, at => at)
    .filter(at => queue[at].0 == id)
    .map(at => need_at(world, queue, at))
  followed = needs.filter(need => need.aim is :own(_) | :share(_) | :send(_) | :join(_))
  if verdict is not :wakeable or needs.any(need => need.is_satisfied) { return [] }
  if followed.any(need => could_end(need, _ => false)) { return [] }
  followed
}

// Returns those of `among` that `sources` delay, directly or through others of `among`.
fn delayed_by(needs: [List<Need>], sources: [Int], among: [Int]) -> List<Int> {
  var found = List<Int>()
  for _ in among {
    found = among.filter(id => needs[id].any(need => {
      need.threads.any(other => sources.has(other) or found.has(other))
    }))
  }

  found
}

fn loops_among(needs: [List<Need>], delayed: [Int]) -> List<List<Int>> {
  var sets = List<List<Int>>()
  for bits in 1..1 << delayed.size {
    var set = List<Int>()
    for at, id in delayed {
      if ((bits >> at) & 1) == 1 { set.push(id) }
    }

    if set.all(id => not needs[id].any(need => could_end(need, other => not set.has(other))))
        and set.all(id => delayed_by(needs, [id], set) == set) {
      sets.push(set)
    }
  }

  sets.filter(set => not sets.any(other => other.size > set.size and set.all(id => other.has(id))))
}

fn kind_of_head(verdict: Verdict) -> Kind {
  :heads(HeadKind.from_name(verdict.class().name) else :stuck)
}

pub fn stalls_of(world: World, verdicts: [Verdict]) -> Stalls {
  needs = List.filled_by(verdicts.size, id => delaying_needs(world, verdicts[id], id))
  delayed = threads_where(world, id => not needs[id].is_empty())
  loops = loops_among(needs, delayed)
  outside = delayed.filter(id => not loops.any(set => set.has(id)))
  heads = threads_where(world, id => {
    not delayed.has(id) and not delayed_by(needs, [id], outside).is_empty()
  })

  var found = loops.map(set => (Kind.loop, copy set))
  for head in heads {
    kind = kind_of_head(verdicts[head])
    found.push_unique(
      (
        kind,
        heads.filter(id => {
          kind_of_head(verdicts[id]) == kind and world.fibers[id].stack == world.fibers[head].stack
        }),
      )
    )
  }

  found.sort_by(((_, own)) => (-delayed_by(needs, own, outside).size, -own.size, own[0]))
  counted = found.map(((_, own)) => delayed_by(needs, own, outside))
  roles = List.filled_by(verdicts.size, id => {
    if found.find_where(((_, own)) => own.has(id)) is some(at) { return Role.member(at) }
    if not outside.has(id) { return :apart }
    first = counted.find_where(ids => ids.has(id)) else panic("no stall counts a delayed thread")
    :delayed(if counted.count(ids => ids.has(id)) == 1 { first } else { none })
  })

  Stalls {
    roles,
    stalls: List.filled_by(found.size, at => Stall {
      kind: found[at].0,
      threads: found[at].1.map(id => u32(id)),
      delayed: counted[at].size,
    }),
  }
}
