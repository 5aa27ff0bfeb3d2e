// Assembles programs for the sample console. Each line is one of these, and `;` starts a comment.
//
//     width = 0x28             a constant
//     draw:                    a label
//     store a, b + screen + 1  an instruction
//
// An operand adds up numbers, names, characters such as '#', and at most one register.

pub module

import ./console { Instruction, Op, Register, Rom }

pub data BadLine { line_number: Int }

BadLine is Shown {
  fn text(self) -> Text { "line {@line_number} can't be assembled" }
}

// `bytes` is the data that the program can read with `rom`.
pub fn assemble(source: Str, bytes: [u8] = []) -> Rom fails BadLine {
  var names = Map<Text, u16>(), statements = List<(Int, Str)>()
  for index, raw in source.lines() {
    line = split_outside_quotes(raw, ';')[0].trim()
    line_number = index + 1
    (name, number) = if line.strip_suffix(":") is some(label) {
      (label, u16.of(statements.size))
    } else if line.cut_text(" = ") is (constant, some(text)) {
      (constant.trim(), parse_number(text.trim()))
    } else {
      if not line.is_empty() { statements.push((line_number, line)) }
      continue
    }

    if names.has(name) or not is_name(name) { fail BadLine { line_number } }
    names[name] = number else fail BadLine { line_number }
  }

  code = statements.map(((line_number, line)) => {
    parse_instruction(line, names) else fail BadLine { line_number }
  })

  Rom { code, bytes }
}

const separators = ascii_set(" \t,+'")

// Anything else is likely a mistyped instruction, or would change what an operand means.
fn is_name(text: Str) -> Bool {
  not text.is_empty()
    and text.find_in(separators) is none
    and parse_number(text) is none
    and Register.from_name(text) is none
}

fn parse_instruction(line: Str, names: Map<Text, u16>) -> Instruction? {
  (word, rest) = line.cut(' ')
  var instruction = Instruction { op: try Op.from_name(word) }
  if instruction.op == :wait {
    return if rest is none { instruction } else { none }
  }

  var operand = try rest
  if instruction.op is not (:jump | :call) {
    (register, after) = operand.cut(',')
    instruction.register = try Register.from_name(register.trim())
    operand = try after
  }

  for part in split_outside_quotes(operand, '+') {
    term = part.trim()
    if Register.from_name(term) is some(base) {
      if instruction.base != :zero { return none }
      instruction.base = base
    } else {
      number = try (names.get(term) else parse_number(term))
      instruction.offset = try instruction.offset.checked_add(number)
    }
  }

  instruction
}

fn split_outside_quotes(text: Str, separator: Ascii) -> List<Str> {
  var parts = List<Str>(), start = 0, at = 0
  while at < text.size {
    if text[at] == separator {
      parts.push(text[start..at])
      start = at + 1
    }

    at += if text.bytes[at..] is ['\'', _, '\'', ..] { 3 } else { 1 }
  }

  parts.push(text[start..])
  parts
}

fn parse_number(text: Str) -> u16? {
  if text.bytes is ['\'', character, '\''] { return character }
  u16.of(
    try if text.strip_prefix("0x") is some(digits) {
      digits.parse_digits(16)
    } else {
      text.to_int()
    }
  )
}
