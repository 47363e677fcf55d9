import random
import ./loading { with_decoded }
import ./spindle

test "each line has its thread's id and verdict, and names the cause by its number or id" {
  for seed in 0..1500 {
    var rng = random.new(u64(seed))
    var world = spindle.random_untidy_world(edit rng)
    for at in 0..world.fibers.size { world.fibers[at].name = "t{at}" }
    (listed, found) = with_decoded(world.memory(), (_, program) => {
      diagnosed = diagnosis.diagnose(program)
      (of(program, diagnosed), diagnosed)
    })

    ids = world.fibers.filter_map(fiber => fiber.id)
    var expected = ""
    for at, verdict in found.verdicts {
      fields: Text = match verdict {
        :deadlocked(knot) => "deadlocked\tknot {knot + 1}"
        :behind(some(knot)) => "behind\tknot {knot + 1}"
        :behind(none) => "behind\tseveral"
        :stranded(some(place)) => "stranded\tthread {ids[found.dead_ends[place].thread]}"
        :stranded(none) => "stranded\tseveral"
        :frozen => "frozen\t-"
        :wakeable => "wakeable\t-"
        :running => "running\t-"
        :exited => "exited\t-"
      }

      expected.add("{ids[at]}\t{fields}\tt{at}\n")
    }

    expect listed == expected
  }
}
