// The calls that describe what to look for in a console's memory, as in
// `all_of([byte(0x10).equals(3), flag(0x11, 7)])`. They only build data, which a cartridge
// compiles.

pub module

pub type BitOffset = Int where 0 <= it < 32
pub type Width = Int where 1 <= it <= 32

// What a field's bits mean. `decimal` has a digit in each four bits, as scores often do. `ones`
// counts the bits that are set, for a field that has a bit for each item that was found.
pub type Encoding = unsigned | signed | decimal | ones

// A run of bits in memory. Bits are numbered from the lowest one of the byte at `address`, and go
// on into the following bytes, so wide fields are little-endian.
pub data Field { address: u32, first_bit: BitOffset, width: Width, encoding: Encoding }

// A number that's worked out from memory. Its arithmetic is exact, and never wraps.
pub type Value =
  | field(Field)
  | sum(Value, Value)
  | difference(Value, Value)
  | product(Value, Int)
  | earlier(Value)

// Something that's true or false on each frame.
pub type Condition =
  | equal(Value, Int)
  | minimum(Value, Int)
  | opposite(Condition)
  | conjunction(List<Condition>)
  | beginning(Condition)
  | tally(Condition, Size)
  | streak(Condition, Size)

pub fn bits(
  address: u32,
  first_bit: BitOffset,
  width: Width,
  encoding: Encoding = :unsigned,
) -> Value {
  :field(Field { address, first_bit, width, encoding })
}

pub fn byte(address: u32, encoding: Encoding = :unsigned) -> Value { bits(address, 0, 8, encoding) }

// Two bytes, with the low one first.
pub fn word(address: u32, encoding: Encoding = :unsigned) -> Value {
  bits(address, 0, 16, encoding)
}

// True while one bit is set.
pub fn flag(address: u32, bit: BitOffset) -> Condition { bits(address, bit, 1).equals(1) }

pub fn Value.plus(take self, take other: Value) -> Value { :sum(self, other) }
pub fn Value.minus(take self, take other: Value) -> Value { :difference(self, other) }
pub fn Value.scaled(take self, factor: Int) -> Value { :product(self, factor) }

pub fn Value.equals(take self, number: Int) -> Condition { :equal(self, number) }
pub fn Value.at_least(take self, number: Int) -> Condition { :minimum(self, number) }
pub fn Value.below(take self, number: Int) -> Condition { @at_least(number).negated() }

pub fn Value.at_most(take self, number: Int) -> Condition {
  if number == Int.max_value() { always() } else { @below(number + 1) }
}

pub fn Value.matches(take self, take other: Value) -> Condition { @minus(other).equals(0) }
pub fn Value.exceeds(take self, take other: Value) -> Condition { @minus(other).at_least(1) }

// The value one frame ago. Where there was no such frame, it's the same as the value now.
pub fn Value.previous(take self) -> Value { :earlier(self) }

// How much the value has gone up since the previous frame.
pub fn Value.change(self) -> Value { @minus(@previous()) }

pub fn Value.changed(self) -> Condition { @change().equals(0).negated() }
pub fn Value.increased(self) -> Condition { @change().at_least(1) }
pub fn Value.decreased(self) -> Condition { @change().below(0) }

pub fn Condition.negated(take self) -> Condition { :opposite(self) }

// True for the one frame on which a condition goes from false to true.
pub fn Condition.begins(take self) -> Condition { :beginning(self) }
pub fn Condition.ends(take self) -> Condition { @negated().begins() }

// True once the condition has held on this many frames of the attempt. To count how often something
// happens, and not how long it lasts, count a condition that `begins`.
pub fn Condition.times(take self, frames: Size) -> Condition { :tally(self, frames) }

pub fn Condition.once(take self) -> Condition { @times(1) }

// True while the condition has held on each of this many of the attempt's latest frames.
pub fn Condition.in_a_row(take self, frames: Size) -> Condition { :streak(self, frames) }

// Whether the answer depends on the whole attempt, and not only on the last few frames.
pub fn Condition.has_counts(self) -> Bool {
  match self {
    :equal(_, _) | :minimum(_, _) => false
    :opposite(inner) | :beginning(inner) => inner.has_counts()
    :conjunction(parts) => parts.any(part => part.has_counts())
    :tally(_, _) | :streak(_, _) => true
  }
}

pub fn all_of(take parts: List<Condition>) -> Condition { :conjunction(parts) }

pub fn any_of(parts: [Condition]) -> Condition {
  all_of(parts.map(part => part.negated())).negated()
}

pub fn always() -> Condition { all_of([]) }
pub fn at_no_time() -> Condition { any_of([]) }
