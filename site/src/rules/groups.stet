// The groups of runs that the charts compare, that a filter picks and that a fix can be for.
import ./plant { Crew, Edition, Press, Supplier }

// The ways in which runs can be grouped.
pub table Dimension | label: Str {
  press             | "Press"
  edition           | "Edition"
  crew              | "Crew"
  supplier          | "Paper supplier"
}

// One group of runs, such as those of one crew.
pub type Group = press(Press) | edition(Edition) | crew(Crew) | supplier(Supplier)

pub fn Dimension.groups(self) -> List<Group> {
  claim every group: Group {
    result.count(it => it == group) == if group.dimension() == self { 1 } else { 0 }
  }

  claim every group in result { group.dimension() == self }

  match self {
    :press => Press.all.map(press => Group.press(press))
    :edition => Edition.all.map(edition => Group.edition(edition))
    :crew => Crew.all.map(crew => Group.crew(crew))
    :supplier => Supplier.all.map(supplier => Group.supplier(supplier))
  }
}

pub fn Group.dimension(self) -> Dimension {
  match self {
    :press(_) => :press
    :edition(_) => :edition
    :crew(_) => :crew
    :supplier(_) => :supplier
  }
}

pub fn Group.label(self) -> Text {
  match self {
    :press(press) => press.label
    :edition(edition) => edition.label
    :crew(crew) => crew.label
    :supplier(supplier) => supplier.label
  }
}

// Chooses a group in place of any other in its dimension, or drops it if it's chosen already.
pub fn toggled(chosen: [Group], group: Group) -> List<Group> {
  claim result.has(group) == not chosen.has(group)

  others = chosen.filter(other => other.dimension() != group.dimension())
  if chosen.has(group) { others } else { others + [group] }
}
