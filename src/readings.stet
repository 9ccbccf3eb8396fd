// Ties together names under review whose second readings look alike, though they may be in
// different groups. That's only for the reviewer to see, and changes no verdict.
import ./confusables { Shape, Table }
import ./entries { Entry }
import ./groups { is_read_as }

// A name that has a second reading, and the shape of its own group.
pub data Namesake { entry: Entry, own_shape: Shape }

// For the shape of each second reading, the first name that has it, and the first of another owner.
// Whoever asks, the answer is one of those two, so a crowd of names needs no search.
pub type SecondReadings { firsts: Map<Shape, List<Namesake>> }

pub fn SecondReadings.new(entries: [Entry], confusables: Table) -> SecondReadings {
  claim every entry in entries {
    if entry.name.second_reading is some(reading) {
      result.firsts.get(confusables.shape_of(reading)) is some(kept)
        and stand_for(kept, entry.owner)
    }
  }

  claim every shape, kept in result.firsts {
    every namesake in kept {
      entries.has(namesake.entry) and is_read_as(namesake.entry, shape, confusables)
    }
  }

  var firsts = Map<Shape, List<Namesake>>()
  for entry in entries {
    reading = entry.name.second_reading else continue
    edit kept = firsts.get_or_insert(confusables.shape(reading), [])
    if kept.is_empty() or (kept.size == 1 and kept[0].entry.owner != entry.owner) {
      kept.push(Namesake { entry, own_shape: confusables.shape(entry.name.letters) })
    }
  }

  SecondReadings { firsts }
}

// Whether these names give everyone else a rival, as a name of this owner's would.
spec fn stand_for(kept: [Namesake], owner: Str) -> Bool {
  (kept.size == 1 and kept[0].entry.owner == owner)
    or (kept.size == 2 and kept[0].entry.owner != kept[1].entry.owner)
}

// The first name that isn't this owner's, and whose second reading has this shape.
pub fn SecondReadings.rival(self, shape: Shape, owner: Str) -> read Namesake? {
  kept = try @firsts.get(shape)
  kept.first_where(namesake => namesake.entry.owner != owner)
}

// Rule 9 of NOTES.md, as far as finding the name to show.
pub proof fn no_rival_is_missed(entries: [Entry], confusables: Table, shape: Shape, owner: Str) {
  claim if SecondReadings(entries, confusables).rival(shape, owner) is some(rival) {
    entries.has(rival.entry)
      and rival.entry.owner != owner
      and is_read_as(rival.entry, shape, confusables)
  } else {
    every entry in entries {
      if is_read_as(entry, shape, confusables) { entry.owner == owner }
    }
  }
}
