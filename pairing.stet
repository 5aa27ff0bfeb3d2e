// Says which of an old list's challenges or runs each one in a new list is.
import ./identity { Identity }

// The number is a position in the old list. One that's kept has the same conditions, and one that's
// mended only has the same title.
pub type Origin = kept(Size) | mended(Size) | new

pub fn Origin.old_position(self) -> Size? {
  match self {
    :kept(position) | :mended(position) => position
    :new => none
  }
}

// What two need in common, in the order of the steps.
type Likeness = title_and_conditions | conditions | title

fn Likeness.key(self, identity: Identity) -> Identity {
  match self {
    :title_and_conditions => identity
    :conditions => Identity { ..identity, title: 0 }
    :title => Identity { ..identity, conditions: 0 }
  }
}

// Each pair has what it should in common, and no old position is in two.
pub spec fn is_pairing(origins: [Origin], before: [Identity], after: [Identity]) -> Bool {
  origins.size == after.size and has_no_repeats(origins) and every index, origin in origins {
    match origin {
      :kept(position) =>
        position < before.size and before[position].conditions == after[index].conditions
      :mended(position) => position < before.size and before[position].title == after[index].title
      :new => true
    }
  }
}

pub spec fn has_no_repeats(origins: [Origin]) -> Bool {
  every later in 0..origins.size, at in 0..later {
    origins[at] == :new or origins[at].old_position() != origins[later].old_position()
  }
}

pub spec fn is_paired_in(origins: [Origin], position: Int) -> Bool {
  any origin in origins { origin.old_position() is some(paired) and paired == position }
}

spec fn has_own_title(identities: [Identity], at: Int) -> Bool {
  identities.get(at) is some(own)
    and every other, identity in identities { other == at or identity.title != own.title }
}

pub fn pair(before: [Identity], after: [Identity]) -> List<Origin> {
  // A title that's in each list once is paired with itself, whatever becomes of any conditions.
  claim every index, now in after {
    every position, was in before {
      if was.title == now.title and has_own_title(before, position) and has_own_title(after, index) {
        result[index].old_position() == position
      }
    }
  }

  pair_some(before, after, List.filled(after.size, true))
}

// Those that aren't wanted are left as `:new`.
pub fn pair_some(before: [Identity], after: [Identity], is_wanted: [Bool]) -> List<Origin> {
  claim is_pairing(result, before, after)
  claim every index, origin in result { origin == :new or is_wanted.get(index) == true }

  var origins = List.filled(after.size, Origin.new), is_paired = List.filled(before.size, false)
  for likeness in Likeness.all {
    invariant every origin in origins {
      if origin.old_position() is some(position) { is_paired.get(position) == true }
    }

    var candidates = unpaired(before, is_paired, likeness)
    for index, identity in after {
      invariant are_candidates(candidates, before, is_paired, likeness)

      if origins[index] != :new or not is_wanted[index] { continue }
      edit alike = candidates.get(likeness.key(identity)) else continue
      position = alike.pop() else continue
      is_paired[position] = true
      origins[index] = if likeness == :title { :mended(position) } else { :kept(position) }
    }
  }

  origins
}

// The old positions that nothing was paired with.
pub fn left_over(old_size: Size, origins: [Origin]) -> List<Size> {
  claim every position: Size {
    result.has(position) == (position < old_size and not is_paired_in(origins, position))
  }

  var is_paired = List.filled(old_size, false), positions = List<Size>()
  for index, origin in origins {
    invariant every position in 0..old_size {
      is_paired[position] == is_paired_in(origins[..index], position)
    }

    if origin.old_position() is some(position) { is_paired[position] = true }
  }

  for position in 0..old_size {
    if not is_paired[position] { positions.push(position) }
  }

  positions
}

// The positions that have each key, from last to first.
fn unpaired(
  before: [Identity],
  is_paired: [Bool],
  likeness: Likeness,
) -> Map<Identity, List<Size>> {
  claim are_candidates(result, before, is_paired, likeness)

  var positions = Map<Identity, List<Size>>()
  for position, identity in reverse before {
    invariant every _, alike in positions {
      every other in alike { other >= position }
    }

    if not is_paired[position] {
      positions.get_or_insert(likeness.key(identity), []).push(position)
    }
  }

  positions
}

spec fn are_candidates(
  positions: Map<Identity, List<Size>>,
  before: [Identity],
  is_paired: [Bool],
  likeness: Likeness,
) -> Bool {
  every key, alike in positions {
    every at, position in alike {
      position < before.size
        and is_paired.get(position) == false
        and likeness.key(before[position]) == key
        and every earlier in 0..at { alike[earlier] > position }
    }
  }
}
