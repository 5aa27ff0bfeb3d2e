// A program in a few bytes a node, which is all that a cartridge keeps of it. It identifies the
// program to bookmarks.
import leb128
import ../condition { Encoding, Field }
import ./count { Kind }
import ./program { Bits, Signal }
import ./wiring { Wired }

// The first version's fingerprint is a hash of how these two types print, so their names can't
// change.
pub type Op =
  | zero
  | field(Field)
  | sum
  | difference
  | product(Int)
  | equal(Int)
  | minimum(Int)
  | conjunction
  | count(Kind)
  | delayed(Int)
  | latch(u32)
  | output  // What a challenge or a run is judged by. These follow the program's own nodes.

pub data Node { op: Op, inputs: List<Signal> }

// Each node is a code, a number, a count of inputs and the inputs.
pub type Listing { pub readonly bytes: List<u8> = [] }

type Code =
  | zero
  | field
  | sum
  | difference
  | product
  | equal
  | minimum
  | conjunction
  | count
  | delayed
  | latch
  | output

pub fn Listing.new(wired: Wired) -> Listing {
  var listing = Listing {}
  for node in wired.program.nodes {
    match node {
      :zero => listing.add(:zero, 0, [])
      :field(bits) => listing.add(:field, number_for(bits), [])
      :sum(a, b) => listing.add(:sum, 0, [a, b])
      :difference(a, b) => listing.add(:difference, 0, [a, b])
      :product(a, factor) => listing.add(:product, factor, [a])
      :equal(a, number) => listing.add(:equal, number, [a])
      :minimum(a, number) => listing.add(:minimum, number, [a])
      :conjunction(parts) => listing.add(:conjunction, 0, parts.of(wired.program.inputs))
      :count(kind, holds, scope) =>
        listing.add(:count, Int(kind), [holds, scope.is_paused, scope.is_fresh])
      :delayed(first, magnitude) => listing.add(:delayed, magnitude, [first])
      :latch(delayed, a) => listing.add(:latch, delayed.node(), [a])
    }
  }

  for each in wired.challenges {
    rule = wired.rules[each.rule]
    listing.add(:output, 0, [each.goal, rule.scope.is_paused, rule.is_reset, rule.is_surely_reset])
  }

  for each in wired.runs { listing.add(:output, 0, each.inputs()) }
  listing.bytes.shrink_to_fit()
  listing
}

pub fn Listing.nodes(self) -> List<Node> {
  var nodes = List<Node>(), at = 0
  while at < @bytes.size {
    code = Code.all[Int(@read(edit at))]
    number = leb128.from_zigzag(@read(edit at))
    inputs = List.filled_by(Int(@read(edit at)), _ => Signal(u32(@read(edit at))))
    nodes.push(Node { op: op_for(code, number), inputs })
  }

  nodes
}

fn Listing.add(edit self, code: Code, number: Int, inputs: [Signal]) {
  @bytes.push(u8(Int(code)))
  leb128.put_zigzag(edit @bytes, number)
  leb128.put(edit @bytes, u64(inputs.size))
  for input in inputs { leb128.put(edit @bytes, u32(input)) }
}

fn Listing.read(self, edit at: Int) -> u64 {
  leb128.read(@bytes, edit at) else panic("`add` wrote it")
}

fn op_for(code: Code, number: Int) -> Op {
  match code {
    :zero => :zero
    :field => :field(field_for(number))
    :sum => :sum
    :difference => :difference
    :product => :product(number)
    :equal => :equal(number)
    :minimum => :minimum(number)
    :conjunction => :conjunction
    :count => :count(Kind.all[number])
    :delayed => :delayed(number)
    :latch => :latch(u32(number))
    :output => :output
  }
}

fn number_for(bits: Bits) -> Int {
  ((Int(bits.address) * 32 + bits.first_bit) * 64 + bits.width) * 4 + Int(bits.encoding)
}

fn field_for(number: Int) -> Field {
  Field {
    address: u32(number / 4 / 64 / 32),
    first_bit: number / 4 / 64 % 32,
    width: number / 4 % 64,
    encoding: Encoding.all[number % 4],
  }
}
