const least = Int.min_value()
const most = Int.max_value()
const far = 1 << 32

// These include neighbors, pairs that just fit in offsets and pairs that just don't.
const edges: List<Int> = [least, least + far - 1, -1, 0, 1, far - 1, far, most - far + 1, most]

pub fn keys_of(list: [Int]) -> Keys { Keys.of(list, key => key) else panic("they're ascending") }

fn Keys.to_list(self) -> List<Int> { List.filled_by(@size(), at => @at(at)) }

fn chosen_edges(bits: Int) -> List<Int> {
  edges.filter(key => (bits >> (edges.find(key) else 0)) % 2 == 1)
}

test "keys are kept as offsets just if they span less than 2^32" {
  expect keys_of([-1, far - 2]).offsets.size == 2 and keys_of([-1, far - 1]).whole.size == 2
  var keys = keys_of([0, 1, far])
  expect keys.part(1, 3).offsets.size == 2
  keys.truncate(2)
  expect keys.offsets.size == 2 and keys.to_list() == [0, 1]
}

test "keys that repeat or fall are refused" {
  list = each([0, 1, 1], [0, 2, 1], [0, most, 1], [0, least, 1], [least, most, most])
  expect Keys.of(list, key => key) is none
}

test "a search finds the rank from any guess" {
  step = each(3, far)
  list = List.filled_by(40, at => at * step)
  keys = keys_of(list)
  for key in list + list.map(key => key + 1) + edges {
    rank = list.count(other => other < key)
    expect keys.rank(key) == rank
    for guess in List.filled_by(46, at => at - 3) + [least, most] {
      expect keys.rank_from(key, guess) == rank and keys.rank_near(key, guess) == rank
      expect keys.find_near(key, guess) == list.find(key)
    }
  }
}

test "every two sets of edge keys merge, and come apart again" {
  for first in 0..1 << edges.size {
    // This goes through the sets that share no key with the first.
    for second in 0..1 << edges.size {
      if (first & second) != 0 { continue }
      (kept, added) = (chosen_edges(first), chosen_edges(second))
      all = chosen_edges(first | second)
      var keys = keys_of(kept)
      for splice in keys.merge(added) {
        expect all[splice.at + splice.first] == added[splice.first]
      }

      expect keys.to_list() == all
      keys.remove_all(added.filter_map(key => Size.of(try all.find(key))))
      expect keys.to_list() == kept
    }
  }
}

test "every set of edge keys can be cut anywhere and joined again" {
  for bits in 0..1 << edges.size {
    all = chosen_edges(bits)
    for cut in 0..=all.size {
      var keys = keys_of(all)
      rest = keys.part(cut, all.size)
      keys.truncate(cut)
      keys.append(rest)
      expect keys.to_list() == all
      keys.remove_range(0, cut)
      expect keys.to_list() == all[cut..]
    }
  }
}
