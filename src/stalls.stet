// Gathers the loops and the heads into stalls, and counts the threads that each stall delays.
must only panic explicitly

import ./blame
import ./delays { Standing }
import ./diagnosis { Verdict }
import ./positions { position }
import ./snapshot { Snapshot, Thread }
import ./stalling { are_verdicts_on }
import ./well_formed { is_well_formed }

pub type HeadKind = running | wakeable | stuck | exited

pub type Kind = loop | heads(HeadKind)

// `delayed` counts the threads outside all loops that it delays, directly or through one another.
pub data Stall { kind: Kind, threads: List<u32>, delayed: Int }

// A position is in the `stalls`. It's none if several stalls count the thread.
pub type Role = member(stall: Size) | delayed(stall: Size?) | apart

// The stalls that delay the most threads come first, and then those that have the most.
pub data Stalls { roles: List<Role>, stalls: List<Stall> }

pub fn find(program: Snapshot, verdicts: [Verdict]) -> Stalls {
  proved require is_well_formed(program), are_verdicts_on(program, verdicts)

  found = delays.find(program, verdicts)
  keys = List.filled_by(
    verdicts.size,
    at => key_of(program.threads[at], verdicts[at], found.standings[at]),
  )

  groups = gather(keys)

  // A thread that's apart may still have edges, but isn't delayed by where they lead.
  is_left_out = List.filled_by(
    found.waits.rules.size,
    node => node < found.standings.size and found.standings[node] is :apart,
  )

  blamed = blame.assign(found.waits, is_left_out, groups.group_of, groups.keys.size)

  var order = List.filled_by(groups.keys.size, at => at)
  order.sort_by(at => (-blamed.held_up[at], -groups.threads[at].size))
  var place = List.filled(order.size, Size(0))
  for i, at in order { place[at] = i }

  Stalls {
    roles: List.filled_by(verdicts.size, at => if groups.group_of[at] is some(group) {
      Role.member(place[group])
    } else if blamed.causes[at] is some(cause) {
      :delayed(if cause.is_only { place[cause.knot] } else { none })
    } else {
      :apart
    }),
    stalls: order.map(at => Stall {
      kind: groups.keys.key_at(at).kind,
      threads: groups.threads[at],
      delayed: blamed.held_up[at],
    }),
  }
}

// What the threads of one stall have in common. `shared` is a loop's leader, or the heads' stack.
data Key { kind: Kind, shared: u32 }

fn key_of(thread: Thread, verdict: Verdict, standing: Standing) -> Key? {
  match standing {
    :in_loop(leader) => Key { kind: :loop, shared: leader }
    :head => Key { kind: :heads(head_kind(verdict)), shared: thread.stack }
    :delayed | :apart => none
  }
}

fn head_kind(verdict: Verdict) -> HeadKind {
  match verdict {
    :running => :running
    :wakeable => :wakeable
    :deadlocked(_) | :behind(_) | :stranded(_) | :frozen => :stuck
    :exited => :exited
  }
}

// The threads that have each key, with the keys in order of their first threads.
data Groups { keys: Set<Key>, threads: List<List<u32>>, group_of: List<u32?> }

fn gather(keys: [Key?]) -> Groups {
  var groups = Groups { keys: Set(), threads: [], group_of: List.filled<u32?>(keys.size, none) }
  for at, each in keys {
    key = each else continue
    if groups.keys.position(key) is some(group) {
      groups.group_of[at] = position(group)
      groups.threads[group].push(position(at))
    } else {
      groups.group_of[at] = position(groups.keys.size)
      groups.keys.add(key)
      groups.threads.push([position(at)])
    }
  }

  groups
}
