// Carries what's proved of the delays and the blame over to the stalls.
part of stalls

import ./rankings

// The first `done` threads have been gathered, and the others haven't.
spec fn are_gathered(gathered: Gathered, keys: [Key?], done: Int) -> Bool {
  gathered.root_of.size == keys.size
    and gathered.threads.size == gathered.keys.size
    and (every threads in gathered.threads { threads.size > 0 })
    and (every root, threads in gathered.threads, j, thread in threads {
      thread < done
        and gathered.root_of.get(thread) is some(some(own))
        and own == root
        and every i in 0..j { threads[i] < thread }
    })
    and every at, each in gathered.root_of {
      if each is some(root) {
        at < done
          and root < gathered.keys.size
          and keys[at] is some(key)
          and gathered.keys.position(key) == Int(root)
          and any listed in gathered.threads[root] { listed == at }
      } else {
        at >= done or keys[at] is none
      }
    }
}

data Workings {
  traced: Delays,
  keys: List<Key?>,
  gathered: Gathered,
  is_left_out: List<Bool>,
  blamed: Blame,
  ranking: rankings.Ranking,
}

spec fn is_key(key: Key?, thread: Thread, verdict: Verdict, standing: Standing) -> Bool {
  match standing {
    :in_loop(leader) => key is some(own) and own.kind is :loop and own.shared == leader
    :head => key is some(own)
      and own.kind is :heads(kind)
      and is_of_kind(verdict, kind)
      and own.shared == thread.stack
    :delayed | :apart => key is none
  }
}

spec fn is_blamed(work: Workings, thread: Int, root: Int) -> Bool {
  blame.is_behind(
    blame.blame_edges(work.traced.graph, work.is_left_out, work.gathered.root_of),
    work.gathered.root_of,
    thread,
    root,
  )
}

spec fn are_worked_out(program: Snapshot, verdicts: [Verdict], work: Workings) -> Bool {
  verdicts.size == program.threads.size == work.keys.size
    and delays.is_traced(program, verdicts, work.traced)
    and delays.are_standings(program, verdicts, work.traced.standings)
    and delays.leaves_out_rest(work.traced, work.is_left_out)
    and (every at, key in work.keys {
      is_key(key, program.threads[at], verdicts[at], work.traced.standings[at])
    })
    and are_gathered(work.gathered, work.keys, work.keys.size)
    and blame.is_exact(
      work.blamed,
      blame.blame_edges(work.traced.graph, work.is_left_out, work.gathered.root_of),
      work.gathered.root_of,
      work.gathered.keys.size,
    )
    and rankings.is_ranking(work.ranking, work.blamed.held_up, 0)
    and work.ranking.order.size == work.gathered.keys.size
    and every root, place in work.ranking.place { work.ranking.order.get(place) == root }
}

spec fn follows_from(found: Stalls, work: Workings) -> Bool {
  found.roles.size == work.gathered.root_of.size == work.blamed.causes.size == work.keys.size
    and (every at, role in found.roles {
      if work.gathered.root_of[at] is some(root) {
        role is :member(place)
          and work.ranking.place.get(root) == place
          and work.keys[at] is some(key)
          and found.stalls.get(place) is some(stall)
          and stall.kind == key.kind
      } else if work.blamed.causes[at] is some(cause) {
        role is :delayed(only)
          and only == if cause.is_only { work.ranking.place.get(cause.root) } else { none }
      } else {
        role is :apart
      }
    })
    and found.stalls.size == work.ranking.order.size
    and every place, root in work.ranking.order {
      work.gathered.threads.get(root) == found.stalls[place].threads
        and work.blamed.held_up.get(root) == found.stalls[place].delayed
    }
}

// A root is blamed for just the threads that its stall's own threads delay.
proof fn blame_is_right(program: Snapshot, verdicts: [Verdict], work: Workings, found: Stalls) {
  require are_worked_out(program, verdicts, work), follows_from(found, work)
  claim every place, root in work.ranking.order, at in 0..found.roles.size {
    is_blamed(work, at, root) == leads_to(
      program,
      delays.having(work.traced.standings, :delayed),
      at,
      members(found, place),
    )
  } by {
    delays.blame_is_delay(
      program,
      verdicts,
      work.traced,
      work.is_left_out,
      work.gathered.root_of,
      root,
      members(found, place),
      at,
    )
  }
}

proof fn roles_are_right(program: Snapshot, verdicts: [Verdict], work: Workings, found: Stalls) {
  require are_worked_out(program, verdicts, work), follows_from(found, work)
  claim outside(found) == delays.having(work.traced.standings, :delayed)
  claim every at, role in found.roles {
    is_delayed(program, verdicts, at) == (role is :delayed(_) or kind_at(found, at) == :loop)
  }

  waiting = delays.having(work.traced.standings, :delayed)
  explained = found.roles.map(role => role is not :apart)
  blame_is_right(program, verdicts, work, found)
  prove every at, role in found.roles { role is not :delayed(_) or waiting[at] }

  prove every waiter: Int, other: Int {
    if stalling.is_delayed_by(program, waiter, other)
        and is_set(waiting, waiter)
        and is_set(explained, other) {
      is_set(explained, waiter)
    }
  } by {
    root = if work.gathered.root_of[other] is some(own) {
      Int(own)
    } else {
      work.blamed.causes[other]?.root else 0
    }

    cause = members(found, work.ranking.place[root])
    prove is_set(cause, other) or leads_to(program, waiting, other, cause)
  }

  delays.chains_end(program, verdicts, work.traced, explained)
}

// Two threads are in one stall just when they have one key.
proof fn keys_are_stalls(program: Snapshot, verdicts: [Verdict], work: Workings, found: Stalls) {
  require are_worked_out(program, verdicts, work), follows_from(found, work)
  claim every at, key in work.keys { kind_at(found, at) == key?.kind }
  claim every a, first in work.keys, b, second in work.keys {
    if first is not none { (found.roles[a] == found.roles[b]) == (first == second) }
  }
}

proof fn loops_are_right(program: Snapshot, verdicts: [Verdict], work: Workings, found: Stalls) {
  require are_worked_out(program, verdicts, work), follows_from(found, work)
  claim has_right_loops(program, verdicts, found)

  standings = work.traced.standings
  keys_are_stalls(program, verdicts, work, found)
  prove every at, stall in found.stalls {
    if stall.kind is :loop { is_loop(program, verdicts, members(found, at)) }
  } by {
    first = stall.threads[0]
    prove is_set(members(found, at), first) and standings[first] is :in_loop(_)
    prove members(found, at) == delays.having(standings, standings[first])
  }
}

proof fn heads_are_right(program: Snapshot, verdicts: [Verdict], work: Workings, found: Stalls) {
  require are_worked_out(program, verdicts, work), follows_from(found, work)
  claim has_right_heads(program, verdicts, found)

  roles_are_right(program, verdicts, work, found)
}

proof fn counts_are_right(program: Snapshot, verdicts: [Verdict], work: Workings, found: Stalls) {
  require are_worked_out(program, verdicts, work), follows_from(found, work)
  claim has_right_counts(program, found)
  claim every at in 0..found.roles.size { has_right_stall(program, found, at) }

  roles_are_right(program, verdicts, work, found)
  blame_is_right(program, verdicts, work, found)
  prove every root, place in work.ranking.place, at in 0..found.roles.size {
    counts(program, found, place, at) == is_blamed(work, at, root)
  }
}
