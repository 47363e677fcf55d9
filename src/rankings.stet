// Orders knots, dead ends or stalls by how many threads each is blamed for.
must only panic explicitly

// Some positions in a list of counts, with the largest count first, and where each is in that
// order.
pub data Ranking { order: List<Int>, place: List<Size> }

pub spec fn is_ranking(ranking: Ranking, counts: [Int], least: Int) -> Bool {
  ranking.place.size == counts.size
    and (every place, at in ranking.order {
      0 <= at < counts.size and counts[at] >= least and ranking.place[at] == place
    })
    and (every at, count in counts { count < least or ranking.order.get(ranking.place[at]) == at })
    and every j, at in ranking.order, i in 0..j { counts[ranking.order[i]] >= counts[at] }
}

// Leaves out the counts below `least`. Of those that tie, the largest comes first if `sizes` are
// given, and any that still tie keep their order.
pub fn rank(counts: [Int], least: Int, sizes: [Size]? = none) -> Ranking {
  proved require every count in counts { count >= 0 }
  proved require sizes is not some(given) or given.size == counts.size
  claim is_ranking(result, counts, least)
  claim if least == 0 { result.order.size == counts.size }

  var order = List.filled_by(counts.size, at => at).filter(at => counts[at] >= least)
  prove every j, at in order, i in 0..j { order[i] != at }
  if sizes is some(given) { order.sort_by_int(at => -given[at]) }
  prove every j, at in order, i in 0..j { order[i] != at }
  prove every at in order { 0 <= at < counts.size and counts[at] >= least }
  prove every at, count in counts { count < least or order.has(at) }
  order.sort_by_int(at => -counts[at])
  var place = List.filled(counts.size, Size(0))
  for i, at in order { place[at] = i }

  Ranking { order, place }
}
