// Groups a list's positions by key, in linear time and with no list for each key.
must only panic explicitly

// Ends a chain.
pub const chain_end = u32.max_value()

// The positions that have a key form a chain, from `last[key]` back through `before`.
pub data Chains { last: List<u32>, before: List<u32> }

// Whether `at` is the last of the positions below `end` that have the key.
pub spec fn is_last_with(keys: [u32], key: Int, end: Int, at: Int) -> Bool {
  0 <= end <= keys.size
    and (at == chain_end or (0 <= at < end and keys[at] == key))
    and every other in 0..end {
      if keys[other] == key { at != chain_end and other <= at }
    }
}

pub spec fn are_chains(chains: Chains, keys: [u32], key_count: Int) -> Bool {
  keys.size < chain_end
    and chains.last.size == key_count
    and chains.before.size == keys.size
    and (every key in keys { key < key_count })
    and (every key in 0..key_count { is_last_with(keys, key, keys.size, chains.last[key]) })
    and every at, key in keys { is_last_with(keys, key, at, chains.before[at]) }
}

pub fn link(keys: [u32], key_count: Size) -> Chains {
  proved require keys.size < chain_end, every key in keys { key < key_count }
  claim are_chains(result, keys, key_count)

  var last = List.filled(key_count, chain_end), before = List<u32>()
  for at, key in keys {
    before.push(last[key])
    last[key] = u32(at)
  }

  Chains { last, before }
}
