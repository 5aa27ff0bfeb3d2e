// Takes over what another set's cartridge knew.
part of trophy

// Call this just after a load, which is all that's left if the bookmark doesn't fit.
fn Cartridge.resume_from_other_set(edit self, memory: [u8], saved: [u8]) -> Resumption {
  var mark = bookmark.read(saved) else return :history_lost
  mark.contents.splice_runs()
  listed = @label.roster()
  revision = listed.revision_of(mark.roster)
  outcome = resumption_for(revision.challenges + revision.runs)
  is_any_kept = outcome != :history_lost
  if is_any_kept and @take_over(memory, mark, listed, revision) { outcome } else { :history_lost }
}

fn resumption_for(origins: [Origin]) -> Resumption {
  kept = origins.count(origin => origin is :kept(_))
  if kept == origins.size { :resumed } else if kept > 0 { :partly_resumed } else { :history_lost }
}

// Call this just after a load. It brings back the kept challenges and runs, if the bookmark fits.
fn Cartridge.take_over(
  edit self,
  memory: [u8],
  mark: Mark,
  listed: Roster,
  revision: Revision,
) -> Bool {
  restored = transfer.restore(edit @circuit, memory, mark, listed, revision, @has_counts)
  @follow_or_load(memory, restored)
}

// Pairs the new challenges with the awarded ones that were removed earlier. The others stay `:new`.
fn returning(removed: [Identity], entries: [Entry], origins: [Origin]) -> List<Origin> {
  pairing.pair_some(
    removed,
    entries.map(entry => entry.identity()),
    origins.map(origin => origin == :new),
  )
}

fn newly_removed(entries: [Entry], statuses: [Status], origins: [Origin]) -> List<Identity> {
  removed = pairing.left_over(statuses.size, origins)
  removed.filter(at => statuses[at] == :awarded).map(at => entries[at].identity())
}

fn Cartridge.inherit_awards(edit self, before: [Status], origins: [Origin], returns: [Origin]) {
  for index, origin in origins {
    was_awarded = origin.old_position() is some(position) and before[position] == :awarded
    if was_awarded or returns[index] != :new { @mark_awarded(index) }
  }
}

// A jump disarms a challenge whose award a pause was holding back, but a change of set mustn't.
fn Cartridge.keep_armed(edit self, origins: [Origin], before: [Status]) {
  for index, origin in origins {
    :kept(position) = origin else continue
    if before[position] == :armed
        and @statuses[index] == :waiting
        and status_after(:armed, @circuit.facts(index)) == :armed {
      @statuses[index] = :armed
      _ = @update_challenge(index)
    }
  }
}
