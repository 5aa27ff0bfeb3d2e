// Reads the fields that a frame has changed.
//
// Most fields are only compared with a number or two, or asked how they've changed. Those questions
// are answered here, and any others by a number that the field feeds.
import ./logic { Logic }
import ./mirror { Mirror, Place }
import ./numbers { Numbers }
import ./program { Bits, Span }
import ./queue { Queue }
import ./scenes { Scenes, Selector }

// Whether a field's value, or its change since the last frame, equals a number or is at least that.
pub data Question { number: Int, wire: u32, is_equality: Bool, is_about_change: Bool }

pub data Source { bits: Bits, questions: Span = Span {}, feeds: u32? = none }

pub type Fields {
  pub readonly memory_size: Size,
  mirror: Mirror,
  fields: List<Field>,
  questions: List<Question>,
  touched: Queue = Queue.new(),
  moved: Queue = Queue.new(),  // Those whose change isn't zero.
  stage: Stage?,
}
  claim are_inside(@fields, @memory_size)

spec fn are_inside(fields: [Field], memory_size: Size) -> Bool {
  every field in fields { field.source.bits.end() <= memory_size }
}

// `level` is the selector's value on the last frame, and `scene` is that value's. The open scenes
// include that one and the one before. None can be closed until `frames_to_closing` is 0.
data Stage {
  selector: Selector,
  sleepers: List<Sleeper>,
  level: Int? = none,
  scene: u64 = 0,
  open_scenes: u64 = u64.max_value(),
  frames_to_closing: Size = 0,
}

// Closing a scene and opening it again costs more than a short sleep saves. So closings are a frame
// apart for each this many sleepers, which keeps their cost small however often the level changes.
const sleepers_per_frame = 8

// A field that only these scenes need.
data Sleeper { field: u32, scenes: u64, is_awake: Bool = true }

fn Stage.new(take found: Scenes) -> Stage {
  var sleepers = List<Sleeper>()
  for field, needs in found.needs {
    if needs != found.selector.every_scene() {
      sleepers.push(Sleeper { field: u32(field), scenes: needs })
    }
  }

  Stage { selector: take found.selector, sleepers }
}

data Field {
  source: Source,
  place: Place,
  is_asked_about_change: Bool,
  value: Int = 0,
  change: Int = 0,
}

// Every field starts at zero.
pub fn Fields.new(
  memory_size: Size,
  sources: [Source],
  take questions: List<Question>,
  take found: Scenes?,
  edit logic: Logic,
) -> Fields {
  require sources.all(source => source.bits.end() <= memory_size)

  (copied, places) = Mirror.new(sources.map(source => source.bits), memory_size)
  fields = List.filled_by(sources.size, id => Field {
    source: sources[id],
    place: places[id],
    is_asked_about_change: sources[id].questions.of(questions).any(each => each.is_about_change),
  })

  for field in fields { field.answer(questions, edit logic) }
  Fields {
    memory_size,
    mirror: copied,
    fields,
    questions,
    stage: found.map(each => Stage.new(each)),
  }
}

pub inline fn Fields.value(self, id: u32) -> Int { @fields[id].read(@mirror) }

pub fn Fields.is_outside(self, some_scenes: u64) -> Bool {
  @stage is some(stage) and (stage.scene & some_scenes) == 0
}

pub fn Fields.number_fed_by(self, id: u32) -> u32? { @fields[id].source.feeds }

// The previous value of each field that has just changed.
pub fn Fields.previous_values(self) -> List<(u32, Int)> {
  @moved.items().map(id => (id, @fields[id].value - @fields[id].change))
}

pub fn Fields.could_have(self, id: u32, value: Int) -> Bool {
  field = @fields.get(id) else return false
  magnitude = 1 << Int(field.source.bits.width)
  -magnitude <= value <= magnitude
}

// A field saves its low 32 bits, which are enough to tell any two of its values apart.
const saved_field_size = 4

pub fn saved_size_for(field_count: Size) -> Int { saved_field_size * field_count }
pub fn Fields.saved_size(self) -> Int { saved_size_for(@fields.size) }

pub fn Fields.save(self, edit out: [u8]) {
  require out.size == @saved_size()

  for id, field in @fields {
    out.store_le32(saved_field_size * id, u32.wrap(field.read(@mirror)))
  }
}

// Whether every field has the value in this memory that `save` wrote.
pub fn Fields.were_saved_with(self, memory: [u8], saved: [u8]) -> Bool {
  require memory.size == @memory_size and saved.size == @saved_size()

  for id, field in @fields {
    if not is_as_saved(memory, field.source.bits, saved, id) { return false }
  }

  true
}

// Whether these bits have the value in memory that `save` wrote for the field with this id.
pub inline fn is_as_saved(memory: [u8], bits: Bits, saved: [u8], id: Int) -> Bool {
  saved.load_le32(saved_field_size * id) == u32.wrap(read_from(memory, bits))
}

// Call this before `advance`. Any fields that wake are given the values that they had on the last
// frame, and then it returns true.
pub inline fn Fields.follow_scene(
  edit self,
  memory: [u8],
  edit numbers: Numbers,
  edit logic: Logic,
) -> Bool {
  edit stage = @stage else return false
  if stage.frames_to_closing > 0 { stage.frames_to_closing -= 1 }
  level = read_from(memory, stage.selector.bits)
  if stage.level == level and stage.open_scenes == stage.scene { return false }
  @change_scene(level, edit numbers, edit logic)
}

fn Fields.change_scene(edit self, level: Int, edit numbers: Numbers, edit logic: Logic) -> Bool {
  edit stage = @stage else return false
  scene = stage.selector.scene_of(level)
  var open_scenes = scene | stage.scene
  if stage.frames_to_closing > 0 {
    open_scenes |= stage.open_scenes
  } else if (stage.open_scenes & ~open_scenes) != 0 {
    stage.frames_to_closing = stage.sleepers.size / sleepers_per_frame
  }

  (stage.level, stage.scene) = (level, scene)
  if replace(edit stage.open_scenes, open_scenes) == open_scenes { return false }

  var any_woke = false
  for edit sleeper in stage.sleepers {
    is_needed = (sleeper.scenes & open_scenes) != 0
    if is_needed == sleeper.is_awake { continue }
    sleeper.is_awake = is_needed
    edit field = @fields[sleeper.field]
    if is_needed {
      @mirror.watch(sleeper.field, field.place)
      field.value = field.read(@mirror)
      field.pass_on(@questions, edit numbers, edit logic)
      any_woke = true
    } else {
      @mirror.stop_watching(sleeper.field, field.place)
    }
  }

  any_woke
}

pub inline fn Fields.advance(edit self, memory: [u8], edit numbers: Numbers, edit logic: Logic) {
  @forget_changes(edit logic)
  if not @mirror.refresh(memory) { return }
  @read_changes()
  @pass_on_changes(edit numbers, edit logic)
}

// Like `advance`, but reads the fields that are asleep too, and leaves every previous value the
// same as the current one.
pub fn Fields.jump(edit self, memory: [u8], edit numbers: Numbers, edit logic: Logic) {
  _ = @follow_scene(memory, edit numbers, edit logic)
  @forget_changes(edit logic)
  if @stage is some(stage) {
    @touched.add_chosen(stage.sleepers, sleeper => (true, sleeper.field))
  }

  _ = @mirror.refresh(memory)
  @read_changes()
  for id in @moved.items() { @fields[id].change = 0 }
  @pass_on_changes(edit numbers, edit logic)
  @moved.clear()
}

simd fn Fields.read_changes(edit self) {
  @mirror.take_touched(edit @touched)
  edit fields = @fields[..]
  @moved.add_chosen(@touched.items(), id => {
    edit field = fields[id]
    change = field.read(@mirror) - field.value
    field.value += change
    field.change += change
    (change != 0, id)
  })

  @touched.clear()
}

inline fn Fields.pass_on_changes(self, edit numbers: Numbers, edit logic: Logic) {
  for id in @moved.items() { @fields[id].pass_on(@questions, edit numbers, edit logic) }
}

inline fn Field.pass_on(self, questions: [Question], edit numbers: Numbers, edit logic: Logic) {
  @answer(questions, edit logic)
  if @source.feeds is some(number) { numbers.set(number, @value, edit logic) }
}

inline fn Fields.forget_changes(edit self, edit logic: Logic) {
  edit fields = @fields[..]
  @moved.retain(id => {
    fields[id].change = 0
    fields[id].is_asked_about_change
  })

  for id in @moved.items() { fields[id].answer(@questions, edit logic) }
  @moved.clear()
}

pub fn Fields.set_previous(edit self, id: u32, previous: Int, edit logic: Logic) {
  edit field = @fields[id]
  field.change = field.value - previous
  @moved.add_if(field.change != 0, id)
  field.answer(@questions, edit logic)
}

inline fn Field.answer(self, questions: [Question], edit logic: Logic) {
  logic.set_each(@source.questions.of(questions), question => {
    asked = @value ^ ((@value ^ @change) & -Int(question.is_about_change))
    (
      question.wire,
      (asked == question.number) | ((asked > question.number) & (not question.is_equality)),
    )
  })
}

inline fn Field.read(self, copied: Mirror) -> Int { decode(@source.bits, copied.load(@place)) }

pub inline fn read_from(memory: [u8], bits: Bits) -> Int {
  decode(bits, memory[bits.start()..].load_le64_padded())
}

// `loaded` starts at the first byte that has any of the field's bits.
inline fn decode(field: Bits, loaded: u64) -> Int {
  // The compiler relies on this when it rules out an overflow.
  claim -(1 << field.width) <= result <= 1 << field.width
  claim never panics

  bits = Int((loaded >> Int(field.first_bit % 8)) & ((u64(1) << Int(field.width)) - 1))
  match field.encoding {
    :unsigned => bits
    :signed => bits - ((bits >> (Int(field.width) - 1)) << Int(field.width))
    :decimal => from_decimal(u32(bits))
    :ones => bits.count_ones()
  }
}

// Adds up the digits in pairs, and then in fours.
inline fn from_decimal(digits: u32) -> Int {
  pairs = Int(digits & 0x0f0f_0f0f) + 10 * Int((digits >> 4) & 0x0f0f_0f0f)
  fours = (pairs & 0x00ff_00ff) + 100 * ((pairs >> 8) & 0x00ff_00ff)
  (fours & 0xffff) + 10_000 * (fours >> 16)
}
