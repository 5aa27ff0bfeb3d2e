// Reads the fields that a frame has changed.
//
// Most fields are only compared with a number or two, or asked how they've changed. Those questions
// are answered here, and any others by a number that the field feeds.
import ./logic { Logic }
import ./mirror { Mirror, Place }
import ./numbers { Numbers }
import ./program { Bits, Span }
import ./queue { Queue }

// Whether a field's value, or its change since the last frame, equals a number or is at least that.
pub data Question { number: Int, wire: u32, is_equality: Bool, is_about_change: Bool }

pub data Source { bits: Bits, questions: Span = Span {}, feeds: u32? = none }

pub type Fields {
  mirror: Mirror,
  fields: List<Field>,
  questions: List<Question>,
  touched: Queue = Queue.new(),
  moved: Queue = Queue.new(),  // Those whose change isn't zero.
}

data Field { source: Source, place: Place, value: Int = 0, change: Int = 0 }

// Every field starts at zero.
pub fn Fields.new(sources: [Source], take questions: List<Question>, edit logic: Logic) -> Fields {
  (copied, places) = Mirror.new(sources.map(source => source.bits))
  fields = List.filled_by(sources.size, id => Field { source: sources[id], place: places[id] })
  for field in fields { field.answer(questions, edit logic) }
  Fields { mirror: copied, fields, questions }
}

pub inline fn Fields.value(self, id: u32) -> Int { @fields[id].read(@mirror) }

// The previous value of each field that has just changed.
pub fn Fields.previous_values(self) -> List<(u32, Int)> {
  @moved.items().map(id => (id, @fields[id].value - @fields[id].change))
}

pub fn Fields.could_have(self, id: u32, value: Int) -> Bool {
  field = @fields.get(id) else return false
  magnitude = 1 << Int(field.source.bits.width)
  -magnitude <= value <= magnitude
}

pub fn Fields.saved_size(self) -> Int { 4 * @fields.size }

// The low 32 bits are enough to tell any two values of a field apart.
pub fn Fields.save(self, edit out: [u8]) {
  for id, field in @fields { out.store_le32(4 * id, u32.wrap(field.read(@mirror))) }
}

// Whether every field has the value in this memory that `save` wrote.
pub fn Fields.were_saved_with(self, memory: [u8], saved: [u8]) -> Bool {
  for id, field in @fields {
    if saved.load_le32(4 * id) != u32.wrap(read_from(memory, field.source.bits)) { return false }
  }

  true
}

pub inline fn Fields.advance(edit self, memory: [u8], edit numbers: Numbers, edit logic: Logic) {
  @forget_changes(edit logic)
  @read_changes(memory)
  @pass_on_changes(edit numbers, edit logic)
}

// Like `advance`, but leaves every previous value the same as the current one.
pub fn Fields.jump(edit self, memory: [u8], edit numbers: Numbers, edit logic: Logic) {
  @forget_changes(edit logic)
  @read_changes(memory)
  for id in @moved.items() { @fields[id].change = 0 }
  @pass_on_changes(edit numbers, edit logic)
  @moved.clear()
}

simd fn Fields.read_changes(edit self, memory: [u8]) {
  @mirror.refresh(memory, edit @touched)
  edit fields = @fields[..]
  @moved.add_chosen(@touched.items(), id => {
    edit field = fields[id]
    change = field.read(@mirror) - field.value
    field.value += change
    field.change += change
    (change != 0, id)
  })

  @touched.clear()
}

inline fn Fields.pass_on_changes(self, edit numbers: Numbers, edit logic: Logic) {
  for id in @moved.items() {
    field = @fields[id]
    field.answer(@questions, edit logic)
    if field.source.feeds is some(number) { numbers.set(number, field.value, edit logic) }
  }
}

inline fn Fields.forget_changes(edit self, edit logic: Logic) {
  for id in @moved.items() {
    edit field = @fields[id]
    field.change = 0
    field.answer(@questions, edit logic)
  }

  @moved.clear()
}

pub fn Fields.set_previous(edit self, id: u32, previous: Int, edit logic: Logic) {
  edit field = @fields[id]
  field.change = field.value - previous
  @moved.add_if(field.change != 0, id)
  field.answer(@questions, edit logic)
}

inline fn Field.answer(self, questions: [Question], edit logic: Logic) {
  logic.set_each(@source.questions.of(questions), question => {
    asked = @value ^ ((@value ^ @change) & -Int(question.is_about_change))
    (
      question.wire,
      (asked == question.number) | ((asked > question.number) & (not question.is_equality)),
    )
  })
}

inline fn Field.read(self, copied: Mirror) -> Int { decode(@source.bits, copied.load(@place)) }

pub inline fn read_from(memory: [u8], bits: Bits) -> Int {
  decode(bits, memory[bits.start()..].load_le64_padded())
}

// `loaded` starts at the first byte that has any of the field's bits.
inline fn decode(field: Bits, loaded: u64) -> Int {
  bits = Int((loaded >> Int(field.first_bit % 8)) & ((u64(1) << Int(field.width)) - 1))
  match field.encoding {
    :unsigned => bits
    :signed => bits - ((bits >> (Int(field.width) - 1)) << Int(field.width))
    :decimal => from_decimal(u32(bits))
    :ones => bits.count_ones()
  }
}

// Adds up the digits in pairs, and then in fours.
inline fn from_decimal(digits: u32) -> Int {
  pairs = Int(digits & 0x0f0f_0f0f) + 10 * Int((digits >> 4) & 0x0f0f_0f0f)
  fours = (pairs & 0x00ff_00ff) + 100 * ((pairs >> 8) & 0x00ff_00ff)
  (fours & 0xffff) + 10_000 * (fours >> 16)
}
