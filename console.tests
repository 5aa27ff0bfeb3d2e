import ./assembler { BadLine, assemble }

fn memory_after(source: Str, frames: Int = 1) -> List<u8> {
  rom = assemble(source, "abc")
  var machine = Machine.new()
  for _ in 0..frames { machine.play_frame(rom, jump_button) }
  copy machine.memory[..4]
}

test "arithmetic wraps, and so do addresses" {
  expect memory_after("""
    result = 0x801
    set a, 3
    subtract a, 5
    multiply a, 2
    shift_right a, 12
    store a, result
    bit_and a, 6
    bit_or a, 0x10
    store a, result + 1
    set zero, 1
    rom a, zero + 2
    store a, result + 2
    """)
    == [jump_button, 15, 0x16, 'c']
}

test "a loop calls a routine once on each frame" {
  source = """
    again:
      call count
      wait
      jump again
    count:
      load a, 1
      if_below a, 5  ; The count stops at five.
      add a, 1
      store a, 1
      jump link
    """

  expect memory_after(source, 3)[1] == 3 and memory_after(source, 9)[1] == 5
}

test "a frame ends even if the program never waits" {
  expect memory_after("spin:\njump spin")[0] == jump_button
}

test "no program can crash the console" (rom: Rom, buttons: u8) {
  var machine = Machine.new()
  machine.play_frame(rom, buttons)
  expect machine.screen().lines().map(row => row.size) == List.filled(8, 40)
}

test "a bad line is reported by its number" {
  line = each(
    "dance",
    "set a",
    "set q, 1",
    "jump nowhere",
    "set a, b + c",
    "wait 1",
    "top:",
    "x = 65536",
  )
  expect assemble("top:\n{line}") fails BadLine { line_number: 2 }
}

test "an instruction with a stray colon isn't taken for a label" {
  expect assemble("top:\njump top:") fails BadLine { line_number: 2 }
}

test "a label can't change what a number means" {
  expect assemble("5:\nset a, 5") fails BadLine { line_number: 1 }
}

test "only a word that means nothing else can name a label or a constant" {
  alphabet = ["q", "_", "7", " ", ",", "+", "'", ""]
  name = "{alphabet[each(0..8)]}{alphabet[each(0..8)]}{alphabet[each(0..8)]}"
  source = "wait\n{name.trim()}{each(":", " = 1")}\njump {name}"
  is_word = name.trim().trim_chars(ascii_set("q_7")).is_empty()
  if is_word and (name.has('q') or name.has('_')) {
    expect assemble(source).code[1] == Instruction { op: :jump, offset: 1 }
  } else {
    expect assemble(source) fails BadLine { line_number: 2 }
  }
}

test "a semicolon or a plus sign can be a character" {
  expect memory_after("set a, ';'\nstore a, 1\nset a, '+'\nstore a, 2")
    == [jump_button, ';', '+', 0]
}

test "any two printable characters can be added, before any comment" {
  (plus, comment) = (each("+", " + "), each("", ";';'", " ; it's 1 + 'x'"))
  for first in u8(32)..u8(127) {
    for second in u8(32)..u8(127) {
      expect assemble("set a, '{Char(first)}'{plus}'{Char(second)}'{comment}").code
        == [Instruction { op: :set, register: :a, offset: u16(first) + second }]
    }
  }
}

test "any text can be a comment, and none in an operand can crash the assembler" (text: Text) {
  expect assemble("wait ;{text.cut('\n').0}").code == [Instruction { op: :wait }]
  _ = assemble("set a, '{text}") catch _ { return }
}
