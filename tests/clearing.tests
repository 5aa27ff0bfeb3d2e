// Goals that a count has spoiled, and that a reset would meet by clearing it.
import codec
import ../trophy { Cartridge }
import ./opening { clean, marked, memory, play, switched_on }

test "a reset doesn't award a goal that I'd spoiled" {
  var cartridge = switched_on([clean(), marked(clean())])
  expect play(edit cartridge, "101") == ""
  for frame in [each("011", "111"), "001"] {
    expect play(edit cartridge, frame) == "" and cartridge.statuses == [:waiting, :waiting]
  }

  expect play(edit cartridge, "000 001") == "award 0 on 2, award 1 on 2"
}

test "but I can get there on the frame after it" {
  var cartridge = switched_on([clean()])
  expect play(edit cartridge, "101 010 001") == "award 0 on 3"
}

test "a banked goal stays banked" {
  var cartridge = Cartridge.new(memory("001"), [marked(clean())])
  expect play(edit cartridge, "111 001") == "award 0 on 2"
}

// The last version that didn't look past the counts made this, after Clean had played "101 011".
const on_the_reset =
  "852e633c63bf9009f7f7fe03a30439050b6f199f98fb01c0727b000802c0727b000800c0727b0008a1036c2d57"
    + "50d8f41faf3f50bdc02f75761fd461929edd06df944101601f9ca2ac91ff7878941101d6a241f2e8a482ed82ae"
    + "cb82b956ae5c823df6fcfa41000160899b18cb3625425f781aa572ae3ac9ddc956ce6262020162000082bf9009"
    + "f74040420b066040604040e0010000000100000000000000010000000000000000000000000000000000000000"
    + "00000000000000000000000000000000000000000000000000000000000000000000000000000000000000"

test "a bookmark of the reset's frame doesn't award it either" {
  var cartridge = switched_on([clean()])
  expect play(edit cartridge, "101 011") == ""
  saved = each(cartridge.bookmark(), codec.from_hex(on_the_reset) else panic("it's hex"))
  expect cartridge.resume(memory("011"), saved) == :resumed
  expect cartridge.statuses == [:waiting] and play(edit cartridge, "001") == ""
}
