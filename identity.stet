// What a challenge or a run is known by from one set to the next. Bookmarks hold these digests, so
// the way that they're made can't change.
import leb128
import xxh
import ./challenge { Challenge }
import ./condition { Condition, Value }
import ./run { Run }

pub data Identity { title: u64, conditions: u64 }

pub fn of_challenge(source: Challenge) -> Identity {
  var spelling = Spelling.new()
  spelling.add_condition(source.goal)
  spelling.add_condition(source.pause_if)
  spelling.add_condition(source.reset_if)
  if source.measure is some(measure) { spelling.add_condition(measure) }
  spelling.identity(source.title)
}

pub fn of_run(source: Run) -> Identity {
  var spelling = Spelling.new()
  spelling.add_condition(source.start_if)
  spelling.add_condition(source.pause_if)
  spelling.add_condition(source.reset_if)
  for split in source.splits { spelling.add_condition(split.reached_if) }
  spelling.identity(source.title)
}

// Conditions that differ as data are never spelled alike. Each part is a letter and a number, and
// then its own parts.
type Spelling { bytes: List<u8> = [] }

const usual_size = 256

fn Spelling.new() -> Spelling {
  var spelling = Spelling {}
  spelling.bytes.reserve(usual_size)
  spelling
}

fn Spelling.identity(self, title: Str) -> Identity {
  Identity { title: xxh.xxh64(title), conditions: xxh.xxh64(@bytes) }
}

inline fn Spelling.add(edit self, letter: u8, number: Int = 0) {
  @bytes.push(letter)
  leb128.put_zigzag(edit @bytes, number)
}

fn Spelling.add_condition(edit self, condition: Condition) {
  match condition {
    :equal(value, number) | :minimum(value, number) => {
      @add(if condition is :equal(_, _) { '=' } else { '>' }, number)
      @add_value(value)
    }
    :opposite(inner) | :beginning(inner) => {
      @add(if condition is :opposite(_) { '!' } else { 'b' })
      @add_condition(inner)
    }
    :conjunction(parts) => {
      @add('&', parts.size)
      for part in parts { @add_condition(part) }
    }
    :tally(inner, frames) | :streak(inner, frames) => {
      @add(if condition is :tally(_, _) { 't' } else { 's' }, frames)
      @add_condition(inner)
    }
  }
}

fn Spelling.add_value(edit self, value: Value) {
  match value {
    :field(field) => {
      @add('f', field.address)
      @bytes.extend([u8(field.first_bit), u8(field.width), u8(Int(field.encoding))])
    }
    :sum(a, b) | :difference(a, b) => {
      @add(if value is :sum(_, _) { '+' } else { '-' })
      @add_value(a)
      @add_value(b)
    }
    :product(a, factor) => {
      @add('*', factor)
      @add_value(a)
    }
    :earlier(a) => {
      @add('p')
      @add_value(a)
    }
  }
}
