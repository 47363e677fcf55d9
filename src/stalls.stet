// Gathers the loops and the heads into stalls, and counts the threads that each stall delays.
must only panic explicitly

import ./blame { Blame }
import ./delays { Delays, Standing }
import ./diagnosis { Verdict }
import ./positions { position }
import ./rankings
import ./snapshot { Snapshot, Thread }
import ./stalling { are_verdicts_on, is_delayed, is_head, is_loop, leads_to }
import ./wait_graph { is_set }
import ./well_formed { is_well_formed }

part stalls_proof

pub type HeadKind = running | wakeable | stuck | exited

pub type Kind = loop | heads(HeadKind)

// `delayed` counts the threads outside all loops that it delays, directly or through one another.
pub data Stall { kind: Kind, threads: List<u32>, delayed: Int }

// A position is in the `stalls`. It's none if several stalls count the thread.
pub type Role = member(stall: Size) | delayed(stall: Size?) | apart

// The stalls that delay the most threads come first, and then those that have the most.
pub data Stalls { roles: List<Role>, stalls: List<Stall> }

pub spec fn members(found: Stalls, stall: Int) -> [Bool] {
  found.roles.map(role => role is :member(own) and own == stall)
}

// The delayed threads outside all loops.
pub spec fn outside(found: Stalls) -> [Bool] { found.roles.map(role => role is :delayed(_)) }

// The kind of the stall that a thread is in, if it's in one.
pub spec fn kind_at(found: Stalls, thread: Int) -> Kind? {
  some(:member(at)) = found.roles.get(thread) else return none
  found.stalls.get(at)?.kind
}

// Each stall lists just the threads that are said to be in it, once each, and isn't empty.
pub spec fn lists_its_stalls(found: Stalls) -> Bool {
  (every stall in found.stalls { stall.threads.size > 0 })
    and (every at, stall in found.stalls, j, thread in stall.threads {
      is_set(members(found, at), thread) and every i in 0..j { stall.threads[i] < thread }
    })
    and every thread, role in found.roles {
      if role is :member(at) {
        at < found.stalls.size and any listed in found.stalls[at].threads { listed == thread }
      }
    }
}

pub spec fn is_in_one_loop(found: Stalls, group: [Bool]) -> Bool {
  every a: Int, b: Int {
    if is_set(group, a) and is_set(group, b) {
      kind_at(found, a) == :loop and found.roles.get(a) == found.roles.get(b)
    }
  }
}

pub spec fn has_right_loops(program: Snapshot, verdicts: [Verdict], found: Stalls) -> Bool {
  (every at, stall in found.stalls {
    if stall.kind is :loop { is_loop(program, verdicts, members(found, at)) }
  })
    and every group: List<Bool> {
      if is_loop(program, verdicts, group) { is_in_one_loop(found, group) }
    }
}

pub spec fn is_of_kind(verdict: Verdict, kind: HeadKind) -> Bool {
  match kind {
    :running => verdict is :running
    :wakeable => verdict is :wakeable
    :stuck => verdict.is_stuck()
    :exited => verdict is :exited
  }
}

pub spec fn has_right_heads(program: Snapshot, verdicts: [Verdict], found: Stalls) -> Bool {
  (every at, verdict in verdicts {
    if is_head(program, verdicts, outside(found), at) {
      kind_at(found, at) is some(:heads(kind)) and is_of_kind(verdict, kind)
    } else {
      kind_at(found, at) is not some(:heads(_))
    }
  })
    and every a, first in program.threads, b, second in program.threads {
      if kind_at(found, a) is some(:heads(_)) and kind_at(found, a) == kind_at(found, b) {
        (found.roles.get(a) == found.roles.get(b)) == (first.stack == second.stack)
      }
    }
}

pub spec fn counts(program: Snapshot, found: Stalls, stall: Int, thread: Int) -> Bool {
  leads_to(program, outside(found), thread, members(found, stall))
}

pub spec fn has_right_stall(program: Snapshot, found: Stalls, thread: Int) -> Bool {
  role = found.roles.get(thread) else return false
  match role {
    :delayed(some(only)) => only < found.stalls.size
      and every at in 0..found.stalls.size { counts(program, found, at, thread) == (at == only) }
    :delayed(none) => any a in 0..found.stalls.size, b in 0..found.stalls.size {
      a != b and counts(program, found, a, thread) and counts(program, found, b, thread)
    }
    :member(_) | :apart => true
  }
}

pub spec fn has_right_counts(program: Snapshot, found: Stalls) -> Bool {
  every at, stall in found.stalls {
    stall.delayed
      == range_list(0, found.roles.size).count(thread => counts(program, found, at, thread))
  }
}

pub fn find(program: Snapshot, verdicts: [Verdict]) -> Stalls {
  proved require is_well_formed(program), are_verdicts_on(program, verdicts)
  claim result.roles.size == verdicts.size, lists_its_stalls(result)

  // The loops are exactly the largest ones. The other stalls have just the heads, by kind and
  // stack.
  claim has_right_loops(program, verdicts, result), has_right_heads(program, verdicts, result)

  // Every delayed thread is in a loop, or else is counted by a stall, which is named if it's the
  // only one. No other thread is either.
  claim every at, role in result.roles {
    is_delayed(program, verdicts, at) == (role is :delayed(_) or kind_at(result, at) == :loop)
  }

  claim every at in 0..result.roles.size { has_right_stall(program, result, at) }

  // Each count is exact, and the largest come first.
  claim has_right_counts(program, result)
  claim every j, stall in result.stalls, i in 0..j { result.stalls[i].delayed >= stall.delayed }

  claim terminates

  traced = delays.find(program, verdicts)
  keys = List.filled_by(
    verdicts.size,
    at => key_of(program.threads[at], verdicts[at], traced.standings[at]),
  )

  gathered = gather(keys)

  // A thread that's apart may still have edges, but isn't delayed by where they lead.
  is_left_out = List.filled_by(
    traced.graph.rules.size,
    node => node < traced.standings.size and traced.standings[node] is :apart,
  )

  blamed = blame.assign(traced.graph, is_left_out, gathered.root_of, gathered.keys.size)
  sizes: List<Size> = gathered.threads.map(threads => threads.size)
  ranking = rankings.rank(blamed.held_up, least: 0, sizes)
  found = Stalls {
    roles: List.filled_by(verdicts.size, at => if gathered.root_of[at] is some(root) {
      Role.member(ranking.place[root])
    } else if blamed.causes[at] is some(cause) {
      :delayed(if cause.is_only { ranking.place[cause.root] } else { none })
    } else {
      :apart
    }),
    stalls: ranking.order.map(at => Stall {
      kind: gathered.keys.key_at(at).kind,
      threads: gathered.threads[at],
      delayed: blamed.held_up[at],
    }),
  }

  spec work = Workings { traced, keys, gathered, is_left_out, blamed, ranking }
  proof roles_are_right(program, verdicts, work, found)
  proof loops_are_right(program, verdicts, work, found)
  proof heads_are_right(program, verdicts, work, found)
  proof counts_are_right(program, verdicts, work, found)
  found
}

// What the threads of one stall have in common. `shared` is a loop's leader, or the heads' stack.
data Key { kind: Kind, shared: u32 }

fn key_of(thread: Thread, verdict: Verdict, standing: Standing) -> Key? {
  match standing {
    :in_loop(leader) => Key { kind: :loop, shared: leader }
    :head => Key { kind: :heads(head_kind(verdict)), shared: thread.stack }
    :delayed | :apart => none
  }
}

fn head_kind(verdict: Verdict) -> HeadKind {
  match verdict {
    :running => :running
    :wakeable => :wakeable
    :deadlocked(_) | :behind(_) | :stranded(_) | :frozen => :stuck
    :exited => :exited
  }
}

// The stalls before they're ranked, as roots for `blame`. Each has a key and the threads that have
// it, and they're in order of their first threads.
data Gathered { keys: Set<Key>, threads: List<List<u32>>, root_of: List<u32?> }

fn gather(keys: [Key?]) -> Gathered {
  claim are_gathered(result, keys, keys.size)

  var gathered = Gathered { keys: Set(), threads: [], root_of: List.filled<u32?>(keys.size, none) }
  for at, each in keys {
    // The threads before this one are each in the root for their key.
    invariant are_gathered(gathered, keys, at)

    key = each else continue
    if gathered.keys.position(key) is some(root) {
      gathered.root_of[at] = position(root)
      gathered.threads[root].push(position(at))
    } else {
      gathered.root_of[at] = position(gathered.keys.size)
      gathered.keys.add(key)
      gathered.threads.push([position(at)])
    }
  }

  gathered
}
