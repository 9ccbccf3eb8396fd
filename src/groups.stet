// Groups names that have the same shape, and decides what that means for each application.
import ./confusables { Shape, Table, shapes_match_exactly_when_linked }
import ./entries { Entry }
import ./readings { ReadAlike, SecondReadings }

// How much a group matters to the reviewer. The lowest rank comes first.
pub table Standing | rank: Int {
  contested        | 0  // It has different owners, and an application.
  already_shared   | 1  // It has different owners, but only existing names.
  one_owner        | 2
}

// All the names that have one shape, which may be just one.
pub type Group {
  pub readonly shape: Shape,
  pub readonly members: List<Entry>,
  pub readonly standing: Standing,
  // The names under review whose second readings have this shape.
  pub readonly read_alike: ReadAlike,
}
  claim @members.size > 0
  claim (@standing != :one_owner) == has_different_owners(@members)
  claim (@standing == :contested)
    == (has_different_owners(@members) and any member in @members { member.kind == :application })

pub spec fn has_different_owners(members: [Entry]) -> Bool {
  any a in members {
    any b in members { a.owner != b.owner }
  }
}

fn Group.new(take shape: Shape, take members: List<Entry>, take read_alike: ReadAlike) -> Group {
  proved require members.size > 0
  claim result.shape == old shape and result.members == old members
  claim result.read_alike == old read_alike

  first_owner = members[0].owner
  standing: Standing = if members.all(member => member.owner == first_owner) {
    :one_owner
  } else if members.any(member => member.kind == :application) {
    :contested
  } else {
    :already_shared
  }

  Group { shape, members, standing, read_alike }
}

fn group_by_own_shape(entries: [Entry], confusables: Table) -> Map<Shape, List<Entry>> {
  claim every entry in entries {
    result.get(confusables.shape_of(entry.name.letters)) is some(members) and members.has(entry)
  }

  claim every shape, members in result {
    members.size > 0 and every member in members {
      entries.has(member) and confusables.shape_of(member.name.letters) == shape
    }
  }

  var by_shape = Map<Shape, List<Entry>>()
  for entry in entries {
    by_shape.get_or_insert(confusables.shape(entry.name.letters), []).push(entry)
  }

  by_shape
}

// A second reading may have a shape that no group has, so the groups alone don't hold them all.
pub type Grouping { pub readonly groups: List<Group>, pub readonly second_readings: SecondReadings }

// Within a standing, groups are in the order of their first members. Members keep their order too.
pub fn group_by_shape(entries: [Entry], confusables: Table) -> Grouping {
  // No name is left out.
  claim every entry in entries {
    any group in result.groups { group.members.has(entry) }
  }

  // A group has all the names of its shape, and no others.
  claim every group in result.groups {
    every entry in entries {
      if confusables.shape_of(entry.name.letters) == group.shape { group.members.has(entry) }
    }
  }

  claim every group in result.groups {
    every member in group.members {
      entries.has(member) and confusables.shape_of(member.name.letters) == group.shape
    }
  }

  // Other owners' names are found by their second readings, for a group's shape or for any other.
  claim every group in result.groups {
    group.read_alike.finds_rivals(group.shape, entries, confusables)
  }

  claim every shape: Shape {
    result.second_readings.with_shape(shape).finds_rivals(shape, entries, confusables)
  }

  // Groups with different owners come first.
  claim every later in 0..result.groups.size {
    every earlier in 0..later {
      if has_different_owners(result.groups[later].members) {
        has_different_owners(result.groups[earlier].members)
      }
    }
  }

  by_shape = group_by_own_shape(entries, confusables)
  second_readings = SecondReadings(entries, confusables)
  var groups =
    by_shape.map((shape, members) => Group(shape, members, second_readings.with_shape(shape)))
  groups.sort_by(group => group.standing.rank)
  Grouping { groups, second_readings }
}

pub type Verdict = flagged | needs_review | own_names_only | no_lookalike

// What to tell the reviewer about an application that's in this group.
pub fn Group.verdict(self, application: Entry) -> Verdict {
  claim (result == :needs_review)
    == (application.name.doubts.size > 0
      or (not has_different_owners(@members) and @read_alike.rival(application.owner) is not none))

  // Nobody is flagged for resembling only their own names.
  claim if @members.has(application) and result == :flagged {
    any other in @members { other.owner != application.owner }
  }

  // An application that resembles someone else's name isn't cleared.
  claim if @members.has(application)
      and any other in @members { other.owner != application.owner } {
    result == :flagged or result == :needs_review
  }

  claim if result == :no_lookalike { @members.size == 1 }
  claim if result == :own_names_only { @members.size > 1 }

  if application.name.needs_review() { return :needs_review }
  if @standing != :one_owner { return :flagged }

  // The table doesn't link the application to a name that's only read like it. So that's no reason
  // to flag it, but it can't be cleared either.
  if @read_alike.rival(application.owner) is not none { return :needs_review }
  if @members.size > 1 { :own_names_only } else { :no_lookalike }
}

// Whether the table links this application to someone else's name, in either file.
spec fn resembles_a_rival(application: Entry, entries: [Entry], confusables: Table) -> Bool {
  any other in entries {
    other.owner != application.owner
      and confusables.links_names(other.name.letters, application.name.letters)
  }
}

// The same, for the second reading of someone else's name.
spec fn is_taken_for_a_rival(application: Entry, entries: [Entry], confusables: Table) -> Bool {
  any other in entries {
    other.owner != application.owner
      and other.name.second_reading is some(reading)
      and confusables.links_names(reading, application.name.letters)
  }
}

// Rules 3, 4 and 5 of NOTES.md, from the entries and the table's rows to each verdict.
pub proof fn verdicts_follow_the_table(
  entries: [Entry],
  confusables: Table,
  group: Group,
  application: Entry,
) {
  require group_by_shape(entries, confusables).groups.has(group) and group.members.has(application)

  spec passes = application.name.doubts.is_empty()
  spec has_rival = resembles_a_rival(application, entries, confusables)
  claim (group.verdict(application) == :flagged) == (passes and has_rival)
  claim (group.verdict(application) is :own_names_only | :no_lookalike)
    == (passes and not has_rival and not is_taken_for_a_rival(application, entries, confusables))

  // Having the group's shape is the same as being linked to the application.
  prove every name: List<Char> {
    (confusables.shape_of(name) == group.shape)
      == confusables.links_names(name, application.name.letters)
  } by {
    // This is where the table's rows come in.
    shapes_match_exactly_when_linked(confusables, name, application.name.letters)
  }
}

pub fn Group.application_verdicts(self) -> List<Verdict> {
  @members.filter_map(member => if member.kind == :application { @verdict(member) } else { none })
}

pub fn needs_attention(groups: [Group]) -> Bool {
  // Only an application can call for attention, and any one that isn't cleared does.
  claim result == any group in groups {
    any member in group.members {
      member.kind == :application and group.verdict(member) is not :own_names_only | :no_lookalike
    }
  }

  groups.any(
    group => group.members.any(
      member => member.kind == :application and group.verdict(member) is :flagged | :needs_review
    )
  )
}

// For each member, the position of the one that the report compares it with. That's the first, so
// that any two can be traced through it, unless an application has to be shown another owner's
// name.
pub fn Group.counterparts(self) -> List<Size> {
  claim result.size == @members.size
  claim every at in 0..result.size { result[at] < @members.size }

  // The evidence against an application is never one of its owner's own names.
  claim every at in 0..result.size {
    if @members[at].kind == :application and @verdict(@members[at]) == :flagged {
      @members[result[at]].owner != @members[at].owner
    }
  }

  // Any two members can be traced to each other, since each is at most two steps from the first.
  claim every at in 0..result.size { result[at] == 0 or result[result[at]] == 0 }

  first = @members[0]
  rival = @members.find_where(member => member.owner != first.owner)
    else return List.filled(@members.size, 0)
  @members.map(member => if member.kind == :application and member.owner == first.owner {
    rival
  } else {
    0
  })
}
