// Takes a history apart into a number for each slot, and puts one together for another circuit. A
// slot with no number has a load's zero or guess.
part of circuit

// It's only sure to be right in these scenes, since its fields may sleep through the others.
data SleepySlot { place: Slot, scenes: u64 }

fn sleepy_slots_in(levels: Scenes?, source: Program, homes: [Home]) -> List<SleepySlot> {
  found = levels else return []
  sleepy = found.remembered.filter(((_, needs)) => needs != found.selector.every_scene())
  sleepy.map(((node, needs)) => SleepySlot {
    place: slot.of_node(node, source, homes),
    scenes: needs,
  })
}

fn Circuit.stale_slots(self) -> List<Slot> {
  @sleepy_slots.filter(each => @fields.is_outside(each.scenes)).map(each => each.place)
}

// `counts` is what the counters saved.
pub fn History.by_slot(self, counts: [u8]) -> Map<Slot, Int> {
  var values = Map<Slot, Int>()
  for id in 0..counts.size / 2 { values[Slot.new(:count, u32(id))] = counts.load_le16(2 * id) }
  for (id, value) in @other_counts { values[Slot.new(:count, id)] = value }
  for (id, value) in @previous_fields { values[Slot.new(:field, id)] = value }
  for (id, value) in @previous_numbers { values[Slot.new(:number, id)] = value }
  for signal in @newly_on { values[Slot.new(:beginning, signal)] = 1 }

  // A new challenge could depend on one of these. A count is only stale while one reset after
  // another keeps it below 2.
  for place in @stale {
    if place.kind() != :count or values.get(place) == 1 { _ = values.swap_remove(place) }
  }

  values
}

// The history of a circuit that has just done a load, with these numbers in place of its own.
pub fn Circuit.history_with(self, values: Map<Slot, Int>) -> History {
  var history = @history()
  for place, value in values {
    id = place.id()
    match place.kind() {
      :unused => {}
      :count => history.other_counts.push((id, value))
      :number => history.previous_numbers.push((id, value))
      :beginning => history.newly_on.push(id)
      :field => {
        history.previous_fields.push((id, value))
        if @fields.number_fed_by(id) is some(now) and @numbers.previous_of(now) is some(earlier) {
          history.previous_numbers.push((earlier, value))
        }
      }
    }
  }

  // A beginning's echo only has to say whether it has begun. The others are for the counts' scopes,
  // and are set again before those are followed.
  history.echoes_on.clear()
  for id, echo in @echoes {
    if not values.has(Slot.new(:beginning, u32(echo.source))) { history.echoes_on.push(u32(id)) }
  }

  history
}
