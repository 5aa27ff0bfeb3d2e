// What a circuit remembers of earlier frames, as a bookmark keeps it.
part of circuit

// This leaves out the counts that fit in two bytes. A field
// that isn't listed hasn't changed, and an echo that isn't is off.
pub data History {
  previous_fields: List<(u32, Int)> = [],
  previous_numbers: List<(u32, Int)> = [],
  echoes_on: List<u32> = [],
  newly_on: List<u32> = [],  // The signals that were off on the frame before.
  other_counts: List<(u32, Int)> = [],
  frames_since_load: u32? = none,  // Earlier versions wrote this in place of the waits.
  tainted_runs: List<u32> = [],
  waits: Waits = Waits {},
  stale: List<Slot> = [],  // Nothing in this circuit depends on these, and they may be wrong.
}

// Bookmarks spell the field by its first name.
pub History is Bytes { tainted_runs as "locked_runs" }

pub fn Circuit.history(self) -> History {
  var echoes_on = List<u32>()
  for id, echo in @echoes {
    if @logic.is_on(Signal.from_node(echo.wire)) { echoes_on.push(u32(id)) }
  }

  History {
    previous_fields: @fields.previous_values(),
    previous_numbers: @numbers.previous_values(),
    echoes_on,
    newly_on: @logic.newly_on(),
    other_counts: @counters.large_counts(),
    tainted_runs: @tainted_runs.differences(Flags.new(@runs.size)),
    waits: @waits,
    stale: @stale_slots(),
  }
}

pub fn Circuit.could_have(self, history: History) -> Bool {
  history.previous_fields.all(((id, value)) => @fields.could_have(id, value))
    and history.previous_numbers.all(((id, value)) => @numbers.could_have_previous(id, value))
    and history.echoes_on.all(id => id < @echoes.size)
    and history.newly_on.all(signal => Signal(signal).node() < @logic.wire_count())
    and history.other_counts.all(((id, value)) => @counters.could_have(id, value))
    and history.tainted_runs.all(id => id < @runs.size)
    and history.waits.is_within(@doubts)
}

pub fn Circuit.zero_counts(self) -> List<u8> { List.filled(@counters.saved_size(), u8(0)) }

// It's only sure to be right in these scenes, since its fields may sleep through the others.
data SleepySlot { place: Slot, scenes: u64 }

fn sleepy_slots_in(levels: Scenes?, source: Program, homes: [Home]) -> List<SleepySlot> {
  found = levels else return []
  sleepy = found.remembered.filter(((_, needs)) => needs != found.selector.every_scene())
  sleepy.map(((node, needs)) => SleepySlot {
    place: slot.of_node(node, source, homes),
    scenes: needs,
  })
}

fn Circuit.stale_slots(self) -> List<Slot> {
  @sleepy_slots.filter(each => @fields.is_outside(each.scenes)).map(each => each.place)
}

// Takes a history apart into a number for each slot, so that another circuit can use it. A slot
// with no number has a load's zero or guess. `counts` is what the counters saved.
pub fn History.by_slot(self, counts: [u8]) -> Map<Slot, Int> {
  var values = Map<Slot, Int>()
  for id in 0..counts.size / 2 { values[Slot.new(:count, u32(id))] = counts.load_le16(2 * id) }
  for (id, value) in @other_counts { values[Slot.new(:count, id)] = value }
  for (id, value) in @previous_fields { values[Slot.new(:field, id)] = value }
  for (id, value) in @previous_numbers { values[Slot.new(:number, id)] = value }
  for signal in @newly_on { values[Slot.new(:beginning, signal)] = 1 }

  // A new challenge could depend on one of these. A count is only stale while one reset after
  // another keeps it below 2.
  for place in @stale {
    if place.kind() != :count or values.get(place) == 1 { _ = values.swap_remove(place) }
  }

  values
}

// The history of a circuit that has just done a load, with these numbers in place of its own.
pub fn Circuit.history_with(self, values: Map<Slot, Int>) -> History {
  var history = @history()
  for place, value in values {
    id = place.id()
    match place.kind() {
      :unused => {}
      :count => history.other_counts.push((id, value))
      :number => history.previous_numbers.push((id, value))
      :beginning => history.newly_on.push(id)
      :field => {
        history.previous_fields.push((id, value))
        if @fields.number_fed_by(id) is some(now) and @numbers.previous_of(now) is some(earlier) {
          history.previous_numbers.push((earlier, value))
        }
      }
    }
  }

  // A beginning's echo only has to say whether it has begun. The others are for the counts' scopes,
  // and are set again before those are followed.
  history.echoes_on.clear()
  for id, echo in @echoes {
    if not values.has(Slot.new(:beginning, u32(echo.source))) { history.echoes_on.push(u32(id)) }
  }

  history
}
