// Says which of an old list's challenges or runs each one in a new list is.
import ./identity { Identity }

// The number is a position in the old list. One that's kept has the same conditions, and one that's
// mended only has the same title, which counts for more.
pub type Origin = kept(Size) | mended(Size) | new

pub fn Origin.old_position(self) -> Size? {
  match self {
    :kept(position) | :mended(position) => position
    :new => none
  }
}

// What two need in common, in the order of the steps.
type Likeness = title_and_conditions | title | conditions

fn Likeness.key(self, identity: Identity) -> Identity {
  match self {
    :title_and_conditions => identity
    :title => Identity { ..identity, conditions: 0 }
    :conditions => Identity { ..identity, title: 0 }
  }
}

// Each pair has what it should in common, and no old position is in two.
pub spec fn is_pairing(origins: [Origin], before: [Identity], after: [Identity]) -> Bool {
  origins.size == after.size and has_no_repeats(origins) and every index, origin in origins {
    match origin {
      :kept(position) =>
        position < before.size and before[position].conditions == after[index].conditions
      :mended(position) => position < before.size and before[position].title == after[index].title
      :new => true
    }
  }
}

pub spec fn has_no_repeats(origins: [Origin]) -> Bool {
  every later in 0..origins.size, at in 0..later {
    origins[at] == :new or origins[at].old_position() != origins[later].old_position()
  }
}

pub spec fn is_paired_in(origins: [Origin], position: Int) -> Bool {
  any origin in origins { origin.old_position() is some(paired) and paired == position }
}

// These two have the same title, and no other in either list has it.
spec fn are_namesakes(before: [Identity], position: Int, after: [Identity], index: Int) -> Bool {
  before.get(position) is some(was)
    and after.get(index) is some(now)
    and was.title == now.title
    and (every other, identity in before { other == position or identity.title != was.title })
    and every other, identity in after { other == index or identity.title != was.title }
}

pub fn pair(before: [Identity], after: [Identity]) -> List<Origin> {
  // A title that's in each list once is paired with itself, whatever becomes of any conditions.
  claim every index in 0..after.size, position in 0..before.size {
    if are_namesakes(before, position, after, index) { result[index].old_position() == position }
  }

  pair_some(before, after, List.filled(after.size, true))
}

// Those that aren't wanted are left as `:new`.
pub fn pair_some(before: [Identity], after: [Identity], is_wanted: [Bool]) -> List<Origin> {
  claim is_pairing(result, before, after)
  claim every index, origin in result { origin == :new or is_wanted.get(index) == true }
  claim every index in 0..after.size, position in 0..before.size {
    if are_namesakes(before, position, after, index) and is_wanted.get(index) == true {
      result[index].old_position() == position
    }
  }

  var origins = List.filled(after.size, Origin.new), is_paired = List.filled(before.size, false)
  for step, likeness in Likeness.all {
    invariant every origin in origins {
      if origin.old_position() is some(position) { is_paired.get(position) == true }
    }

    // Namesakes are paired with each other, or are both free until the step for titles.
    invariant every index in 0..after.size, position in 0..before.size {
      if are_namesakes(before, position, after, index) and is_wanted.get(index) == true {
        origins[index].old_position() == position
          or (step <= 1 and origins[index] == :new and not is_paired[position])
      }
    }

    var candidates = unpaired(before, is_paired, likeness)
    for index, identity in after {
      invariant are_candidates(candidates, before, is_paired, likeness)
      invariant has_every_candidate(candidates, before, is_paired, likeness)
      invariant every other in 0..after.size, position in 0..before.size {
        if are_namesakes(before, position, after, other) and is_wanted.get(other) == true {
          origins[other].old_position() == position
            or ((step == 0 or (step == 1 and other >= index))
              and origins[other] == :new
              and not is_paired[position])
        }
      }

      if origins[index] != :new or not is_wanted[index] { continue }
      edit alike = candidates.get(likeness.key(identity)) else continue
      position = alike.pop() else continue
      is_paired[position] = true
      origins[index] = if likeness == :title { :mended(position) } else { :kept(position) }
    }
  }

  origins
}

// The old positions that nothing was paired with.
pub fn left_over(old_size: Size, origins: [Origin]) -> List<Size> {
  claim every position: Size {
    result.has(position) == (position < old_size and not is_paired_in(origins, position))
  }

  var is_paired = List.filled(old_size, false), positions = List<Size>()
  for index, origin in origins {
    invariant every position in 0..old_size {
      is_paired[position] == is_paired_in(origins[..index], position)
    }

    if origin.old_position() is some(position) { is_paired[position] = true }
  }

  for position in 0..old_size {
    if not is_paired[position] { positions.push(position) }
  }

  positions
}

// The positions that have each key, from last to first.
fn unpaired(
  before: [Identity],
  is_paired: [Bool],
  likeness: Likeness,
) -> Map<Identity, List<Size>> {
  claim are_candidates(result, before, is_paired, likeness)
  claim has_every_candidate(result, before, is_paired, likeness)

  var positions = Map<Identity, List<Size>>()
  for position, identity in reverse before {
    invariant every _, alike in positions {
      every other in alike { other >= position }
    }

    invariant every other in position..before.size {
      is_paired.get(other) == true or is_candidate(positions, likeness.key(before[other]), other)
    }

    if not is_paired[position] {
      positions.get_or_insert(likeness.key(identity), []).push(position)
    }
  }

  positions
}

spec fn are_candidates(
  positions: Map<Identity, List<Size>>,
  before: [Identity],
  is_paired: [Bool],
  likeness: Likeness,
) -> Bool {
  every key, alike in positions {
    every at, position in alike {
      position < before.size
        and is_paired.get(position) == false
        and likeness.key(before[position]) == key
        and every earlier in 0..at { alike[earlier] > position }
    }
  }
}

spec fn has_every_candidate(
  positions: Map<Identity, List<Size>>,
  before: [Identity],
  is_paired: [Bool],
  likeness: Likeness,
) -> Bool {
  every position, identity in before {
    is_paired.get(position) == true or is_candidate(positions, likeness.key(identity), position)
  }
}

spec fn is_candidate(positions: Map<Identity, List<Size>>, key: Identity, position: Int) -> Bool {
  positions.get(key) is some(alike) and any other in alike { other == position }
}
