// Decides which other names an entry under review points the reviewer to. That's only for her to
// see, and changes no verdict.
import ./confusables { Shape, Table }
import ./entries { Entry }
import ./groups { Group, Grouping }

// Each case says which of the entry's readings looks like what.
pub type Lead =
  | name_like_group(read Group)
  | name_like_second_reading(read Entry)
  | second_reading_like_group(read Group)
  | second_readings_alike(read Entry)

pub type LeadFinder {
  grouping: read Grouping,
  confusables: read Table,
  positions: Map<Shape, Size>,
}

// `confusables` is the table that the names were grouped by.
pub fn LeadFinder.new(grouping: Grouping, confusables: Table) -> LeadFinder {
  var positions = Map<Shape, Size>()
  for position, group in grouping.groups { positions[group.shape] = position }
  LeadFinder { grouping, confusables, positions }
}

pub fn LeadFinder.leads(self, entry: Entry) -> List<Lead> {
  own_group =
    @group_with(@confusables.shape(entry.name.letters)) else panic("every name is in a group")

  var leads = List<Lead>()
  if own_group.members.size > 1 { leads.push(:name_like_group(own_group)) }
  if own_group.read_alike.rival(entry.owner) is some(rival) {
    leads.push(:name_like_second_reading(rival.entry))
  }

  // A reader, or software that follows other rules, could take the name for its second reading. If
  // that has the name's own shape, it would only lead to the same group and the same rival again.
  second_reading = entry.name.second_reading else return leads
  second_shape = @confusables.shape(second_reading)
  if second_shape == own_group.shape { return leads }

  if @group_with(second_shape) is some(group) { leads.push(:second_reading_like_group(group)) }

  // A rival in either of those two groups has been pointed to already.
  if @grouping.second_readings.with_shape(second_shape).rival(entry.owner) is some(rival)
      and rival.own_shape != own_group.shape
      and rival.own_shape != second_shape {
    leads.push(:second_readings_alike(rival.entry))
  }

  leads
}

fn LeadFinder.group_with(self, shape: Shape) -> read Group? {
  from self

  @grouping.groups[try @positions.get(shape)]
}
