// A cartridge and the model, which are given the same calls and have to give the same answers.
import ../../trophy { Cartridge, Challenge, Run }
import ./dice { Dice }
import ./model { Model }

pub type Pair {
  challenges: List<Challenge>,
  runs: List<Run>,
  pub readonly cartridge: Cartridge,
  model: Model,
  saved: Saved,
}

data Saved { memory: List<u8>, bookmark: List<u8>, model: Model }

pub fn Pair.new(memory: [u8], take challenges: List<Challenge>, take runs: List<Run> = []) -> Pair {
  cartridge = Cartridge.new(memory, challenges, runs)
  model = Model.new(memory, challenges, runs)
  saved = Saved { memory, bookmark: cartridge.bookmark(), model }
  pair = Pair { challenges, runs, cartridge, model, saved }
  pair.compare()
  pair
}

pub fn Pair.frame(edit self, memory: [u8]) {
  expect @cartridge.frame(memory) == @model.frame(memory)
  @compare()
}

// Usually plays a frame. Each of the other turns has one chance in `odds`.
pub fn Pair.take_turn(edit self, edit dice: Dice, edit memory: List<u8>, odds: Int) {
  match dice.below(odds) {
    0 => {
      @cartridge.restart(memory)
      @model.restart(memory, @challenges, @runs)
    }
    1 => {
      for _ in 0..5 { dice.play(edit memory) }
      dice.change_level(edit memory)
      @cartridge.load(memory)
      @model.load(memory, @challenges, @runs)
    }
    2 => @save()
    3 => memory = @resume()
    4 => {
      index = dice.below(@challenges.size)
      @cartridge.mark_awarded(index)
      @model.mark_awarded(index)
    }

    // A friend who has no awards plays on from the bookmark.
    5 => {
      @cartridge = Cartridge.new(memory, @challenges, @runs)
      @model = Model.new(memory, @challenges, @runs)
      memory = @resume()
    }
    else => return @frame(memory)
  }

  @compare()
}

pub fn Pair.save(edit self) {
  @saved = Saved { memory: @model.memory(), bookmark: @cartridge.bookmark(), model: @model }
}

// Returns the memory that was saved.
pub fn Pair.resume(edit self) -> List<u8> {
  expect @cartridge.resume(@saved.memory, @saved.bookmark) == :resumed
  @model.resume(@saved.model)
  @saved.memory
}

fn Pair.compare(self) {
  expect @cartridge.statuses == @model.statuses() and @cartridge.timers == @model.timers()
  for index in 0..@challenges.size { expect @cartridge.progress(index) == @model.progress(index) }
}
