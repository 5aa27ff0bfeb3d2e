// Each word is a title and then conditions, as in "a1".
fn identities(words: Str) -> List<Identity> {
  words.words().map(word => Identity { title: u64(word[0]), conditions: u64(word[1]) })
}

fn origins(before: Str, after: Str) -> List<Origin> { pair(identities(before), identities(after)) }

test "the same title and conditions come first, then the title, and then the conditions" {
  expect origins("a1 b1", "c1 a1") == [:kept(1), :kept(0)]
  expect origins("a1", "a2 b1") == [:mended(0), :new]
  expect origins("a1 b2", "a2 b1") == [:mended(0), :mended(1)]
  expect origins("a1 b2", "b3 c4") == [:mended(1), :new]
}

test "ties go in list order, and nothing is paired twice" {
  expect origins("a1 a1", "a1 a1 a1") == [:kept(0), :kept(1), :new]
  expect origins("a1 a2 a3", "a4 a1 a5") == [:mended(1), :kept(0), :mended(2)]
  expect origins("", "a1") == [:new] and origins("a1", "") == []
}

fn pair_slowly(before: [Identity], after: [Identity]) -> List<Origin> {
  var found = List.filled(after.size, Origin.new)
  for step in 0..3 {
    for index, now in after {
      for position, was in before {
        (is_namesake, is_same) = (now.title == was.title, now.conditions == was.conditions)
        is_free = not found.has(:kept(position)) and not found.has(:mended(position))
        if found[index] == :new
            and is_free
            and [is_namesake and is_same, is_namesake, is_same][step] {
          found[index] = if is_same { :kept(position) } else { :mended(position) }
        }
      }
    }
  }

  found
}

fn one_of_few(number: u8) -> Identity {
  Identity { title: u64(number % 5), conditions: u64(number % 7) }
}

// The plain search takes cubic time.
type Picks = List<u8> where it.size <= 80

test "any two lists are paired as a plain search would pair them" (first: Picks, second: Picks) {
  (before, after) = (first.map(one_of_few), second.map(one_of_few))
  expect pair(before, after) == pair_slowly(before, after)
}
