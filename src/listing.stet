// Lists every thread on a line of its own, for other programs to read. The fields are its id, its
// classification, what it's stuck in or behind, and its name, with tabs between them. If stalls
// were looked for, a fifth gives its role in them.
import ./diagnosis { Diagnosis, Verdict }
import ./snapshot { Snapshot }
import ./stalls { Role, Stalls }
import ./wording { printable }

pub fn of(program: Snapshot, found: Diagnosis, stalled: Stalls? = none) -> Text {
  var out = ""
  for at, thread in program.threads {
    verdict = found.verdicts[at]
    blamed = cause(program, found, verdict)
    out.add("{thread.id}\t{verdict.class().name}\t{blamed}\t{printable(thread.name)}")
    if stalled is some(shown) { out.add("\t{role_text(shown.roles[at])}") }
    out.push('\n')
  }

  out
}

fn cause(program: Snapshot, found: Diagnosis, verdict: Verdict) -> Text {
  match verdict {
    :deadlocked(knot) | :behind(some(knot)) => "knot {knot + 1}"
    :stranded(some(dead_end)) => "thread {program.threads[found.dead_ends[dead_end].thread].id}"
    :behind(none) | :stranded(none) => "several"
    :frozen | :wakeable | :running | :exited => "-"
  }
}

fn role_text(role: Role) -> Text {
  match role {
    :member(stall) => "in stall {stall + 1}"
    :delayed(some(stall)) => "delayed by stall {stall + 1}"
    :delayed(none) => "delayed by several"
    :apart => "-"
  }
}
