// Says which of an old list's challenges or runs each one in a new list is.
import ./identity { Identity }

// The number is a position in the old list. One that's kept has the same conditions, and one that's
// mended only has the same title.
pub type Origin = kept(Size) | mended(Size) | new

pub fn Origin.old_position(self) -> Size? {
  match self {
    :kept(position) | :mended(position) => position
    :new => none
  }
}

// What two need in common, in the order of the steps.
type Likeness = title_and_conditions | conditions | title

fn Likeness.key(self, identity: Identity) -> Identity {
  match self {
    :title_and_conditions => identity
    :conditions => Identity { ..identity, title: 0 }
    :title => Identity { ..identity, conditions: 0 }
  }
}

pub fn pair(before: [Identity], after: [Identity]) -> List<Origin> {
  pair_some(before, after, List.filled(after.size, true))
}

// Those that aren't wanted are left as `:new`.
pub fn pair_some(before: [Identity], after: [Identity], is_wanted: [Bool]) -> List<Origin> {
  var origins = List.filled(after.size, Origin.new), is_paired = List.filled(before.size, false)
  for likeness in Likeness.all {
    var candidates = unpaired(before, is_paired, likeness)
    for index, identity in after {
      if origins[index] != :new or not is_wanted[index] { continue }
      edit alike = candidates.get(likeness.key(identity)) else continue
      position = alike.pop() else continue
      is_paired[position] = true
      origins[index] = if likeness == :title { :mended(position) } else { :kept(position) }
    }
  }

  origins
}

// The old positions that nothing was paired with.
pub fn left_over(old_size: Size, origins: [Origin]) -> List<Size> {
  var is_paired = List.filled(old_size, false), positions = List<Size>()
  for origin in origins {
    if origin.old_position() is some(position) { is_paired[position] = true }
  }

  for position in 0..old_size {
    if not is_paired[position] { positions.push(position) }
  }

  positions
}

// The positions that have each key, from last to first.
fn unpaired(
  before: [Identity],
  is_paired: [Bool],
  likeness: Likeness,
) -> Map<Identity, List<Size>> {
  var positions = Map<Identity, List<Size>>()
  for position, identity in reverse before {
    if not is_paired[position] {
      positions.get_or_insert(likeness.key(identity), []).push(position)
    }
  }

  positions
}
