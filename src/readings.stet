// Finds the first name of another owner whose second reading has a given shape. Such a name holds
// back an application of that shape, and is shown to a name under review that's read alike.
import ./confusables { Shape, Table }
import ./entries { Entry }

// An entry, and the shape of its own letters. That's kept because any number of names may ask about
// one very long one.
pub data ShapedEntry { entry: Entry, own_shape: Shape }

// Of the names whose second readings have one shape, the first, and the first of another owner.
// Whoever asks, the answer is one of those two, so a crowd of names needs no search.
pub type ReadAlike { firsts: List<ShapedEntry> }
  claim @firsts.size < 2 or (@firsts.size == 2 and @firsts[0].entry.owner != @firsts[1].entry.owner)

const no_names = ReadAlike { firsts: [] }

// The first of the names that isn't this owner's.
pub fn ReadAlike.rival(self, owner: Str) -> read ShapedEntry? {
  @firsts.first_where(kept => kept.entry.owner != owner)
}

// Whether one more name of this owner's would change nobody's rival.
fn ReadAlike.covers(self, owner: Str) -> Bool {
  @firsts.size == 2 or (@firsts.size == 1 and @firsts[0].entry.owner == owner)
}

pub type SecondReadings { by_shape: Map<Shape, ReadAlike> }

pub fn SecondReadings.new(entries: [Entry], confusables: Table) -> SecondReadings {
  claim every entry in entries { is_covered(entry, result.by_shape, confusables) }
  claim every shape, alike in result.by_shape {
    every kept in alike.firsts {
      entries.has(kept.entry) and is_read_as(kept.entry, shape, confusables)
    }
  }

  ordered = in_search_order(entries)
  var by_shape = Map<Shape, ReadAlike>()
  for at, entry in ordered {
    invariant every done in ordered[..at] { is_covered(done, by_shape, confusables) }

    reading = entry.name.second_reading else panic("each of these has a second reading")
    edit alike = by_shape.get_or_insert(confusables.shape(reading), no_names)
    if not alike.covers(entry.owner) {
      alike.firsts.push(ShapedEntry { entry, own_shape: confusables.shape(entry.name.letters) })
    }
  }

  SecondReadings { by_shape }
}

spec fn is_covered(entry: Entry, by_shape: Map<Shape, ReadAlike>, confusables: Table) -> Bool {
  reading = entry.name.second_reading else return true
  by_shape.get(confusables.shape_of(reading)) is some(alike) and alike.covers(entry.owner)
}

// The entries that have second readings, with existing names first, and otherwise as they came.
fn in_search_order(entries: [Entry]) -> List<Entry> {
  claim every entry in entries { entry.name.second_reading is none or result.has(entry) }
  claim every entry in result { entries.has(entry) }

  var found = entries.filter(entry => entry.name.second_reading is not none)
  found.sort_by(entry => entry.kind != :existing)
  found
}

pub fn SecondReadings.with_shape(self, shape: Shape) -> read ReadAlike {
  from self

  @by_shape.get(shape) else no_names
}

pub spec fn is_read_as(entry: Entry, shape: Shape, confusables: Table) -> Bool {
  entry.name.second_reading is some(reading) and confusables.shape_of(reading) == shape
}

// Whether each owner is given someone else's name whose second reading has this shape, exactly when
// there is one.
pub spec fn ReadAlike.finds_rivals(
  self,
  shape: Shape,
  entries: [Entry],
  confusables: Table,
) -> Bool {
  every owner: Text {
    if @rival(owner) is some(rival) {
      entries.has(rival.entry)
        and rival.entry.owner != owner
        and is_read_as(rival.entry, shape, confusables)
    } else {
      every entry in entries {
        if is_read_as(entry, shape, confusables) { entry.owner == owner }
      }
    }
  }
}

// Rules 4 and 9 of NOTES.md, as far as finding the other owner's name.
pub proof fn no_rival_is_missed(entries: [Entry], confusables: Table, shape: Shape) {
  claim SecondReadings(entries, confusables)
    .with_shape(shape)
    .finds_rivals(shape, entries, confusables)
}
