// Goes back to a bookmark in two steps. A reader turns its bytes into a checkpoint, unless they're
// damaged or from another state. Then the cartridge goes back to that if it fits, or else loads.
//
// These are the formats, oldest first. The tests have bookmarks of each, by these names.
//
// | Format  | What it has                                    | Who reads it                   |
// | first   | A number for each node that remembers anything | old_bookmark.Reader            |
// | rows    | A body, sealed with the set's fingerprint      | bookmark.read_body             |
// | doubts  | Adds the frames since a load                   | bookmark.read_body             |
// | locks   | Adds the runs that are locked                  | bookmark.read_body             |
// | labeled | Today's: a label, and a body with the waits    | bookmark.read_body, if its own |
//
// Only a labeled one can be read by another set, through bookmark.read_portable and transfer.stet.
part of trophy

fn Cartridge.read_bookmark(edit self, memory: [u8], saved: [u8]) -> Checkpoint? {
  from saved
  require memory.size == @memory_size

  claim same_awards(old @statuses, @statuses)
  claim if (old self).are_challenges_followed() { @are_challenges_followed() }

  if saved.strip_prefix(@label.bytes) is some(body) {
    return bookmark.read_body(body, @label.checksum, @circuit.fields, memory)
  }

  bookmark.read_body(saved, @fingerprint, @circuit.fields, memory)
    else @old_bookmarks.read(saved, @circuit, memory)
    else @read_other_set(memory, saved)
}

fn Cartridge.read_other_set(edit self, memory: [u8], saved: [u8]) -> Checkpoint? {
  from constants
  require memory.size == @memory_size

  claim same_awards(old @statuses, @statuses)
  claim if (old self).are_challenges_followed() { @are_challenges_followed() }

  portable = try bookmark.read_portable(saved)
  listed = @label.roster()
  revision = listed.revision_of(portable.roster)
  is_empty = @statuses.is_empty() and @timers.is_empty()
  if transfer.kept_count(revision) == 0 and not is_empty { return none }
  @read_kept(memory, portable, listed, revision)
}

// Those that aren't kept start as after a load, so this does one to see how that leaves them.
fn Cartridge.read_kept(
  edit self,
  memory: [u8],
  portable: Portable,
  listed: Roster,
  revision: Revision,
) -> Checkpoint? {
  from constants
  require memory.size == @memory_size

  claim same_awards(old @statuses, @statuses)
  claim if (old self).are_challenges_followed() { @are_challenges_followed() }

  @load(memory)
  transfer.carry_over(portable, listed, revision, @circuit, memory, @has_counts)
}

fn Cartridge.go_back_or_load(edit self, memory: [u8], take found: Checkpoint?) -> Resumption {
  require memory.size == @memory_size

  claim same_awards(old @statuses, @statuses) and @are_runs_followed()
  claim if (old self).are_challenges_followed() {
    @are_challenges_followed() and @gives_no_head_start()
  }

  claim result != :history_lost or @has_dropped_runs()

  if take found is some(point) and point.fits(@circuit, @statuses.size, @split_counts) {
    @circuit.restore(memory, point.history, point.counts else @circuit.zero_counts())
    prove if (old self).are_challenges_followed() { @are_challenges_ready() }
    @timers = take point.timers
    @rearm(point.is_locked)
    return if point.is_partial { :partly_resumed } else { :resumed }
  }

  @load(memory)
  :history_lost
}
