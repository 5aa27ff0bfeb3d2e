// Where a circuit keeps a count or a previous value.
import ./layout { Home }
import ./program { Program }

// A `field` or a `number` has a previous value. A `beginning` is a signal, and all that matters of
// its past is whether it has just come on.
pub type Kind = unused | count | field | number | beginning

// A kind and an id. They're one number, since a bookmark has tens of thousands.
pub type Slot = distinct u64

pub fn Slot.new(kind: Kind, id: u32) -> Slot { Slot(u64(Kind.all.size * Int(id) + Int(kind))) }
pub fn Slot.kind(self) -> Kind { Kind.all[Int(u64(self) % u64(Kind.all.size))] }
pub fn Slot.id(self) -> u32 { u32(u64(self) / u64(Kind.all.size)) }

// The node is a count or a delayed node. A delayed one may have no home, so its input speaks for it
// where it can.
pub fn of_node(node: u32, source: Program, homes: [Home]) -> Slot {
  if source.nodes[node] is :delayed(input, _) {
    if homes[input.node()] is :field(id) { return Slot.new(:field, id) }
    if homes[input.node()] is :wire(wire) { return Slot.new(:beginning, u32(input.moved_to(wire))) }
  }

  match homes[node] {
    :count(id) => Slot.new(:count, id)
    :number(id) => Slot.new(:number, id)
    else => Slot.new(:unused, 0)
  }
}

test "a slot keeps its kind and its id" (kind: Kind, id: u32) {
  expect Slot.new(kind, id).kind() == kind and Slot.new(kind, id).id() == id
}
