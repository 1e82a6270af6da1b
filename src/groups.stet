// Gathers passes or buffers into groups: each folded pair, and each of the others by itself.
import ./symmetry { are_paired }

// A pair has its lower number first.
pub spec fn is_group(group: [Int], partners: [Int]) -> Bool {
  first = group.first() else return false
  partner = partners.get(first) else return false
  if partner == first { group == [first] } else { first < partner and group == [first, partner] }
}

// Whether everything is in just one group, along with its partner and nothing else.
pub spec fn is_grouped(groups: [List<Int>], partners: [Int]) -> Bool {
  (every group in groups { is_group(group, partners) })
    and (every id in 0..partners.size {
      any group in groups { group.has(id) }
    })
    and groups.all_distinct(group => group.first())
}

pub fn groups_of(partners: [Int]) -> List<List<Int>> {
  proved require are_paired(partners)
  claim is_grouped(result, partners)

  var groups = List<List<Int>>()
  for id, partner in partners {
    if id == partner { groups.push([id]) } else if id < partner { groups.push([id, partner]) }
  }

  groups
}

// For each pass or buffer, the position of its group.
pub fn positions_in(groups: [List<Int>], partners: [Int]) -> List<Int> {
  proved require are_paired(partners) and is_grouped(groups, partners)
  claim result.size == partners.size
  claim every position, group in groups {
    every id in group { result[id] == position }
  }

  var positions = List.filled(partners.size, 0)
  for position, group in groups {
    for id in group { positions[id] = position }
  }

  positions
}
