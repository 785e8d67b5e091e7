// What a plant could do about a cause of loss, and how much of that cause is then left in a run.
import ./activities { Activity, Cause, causes }
import ./groups { Dimension, Group }
import ./records { Run }

pub type Place = plant | group(Group)

// The whole plant, and then the groups in the order of the charts' bars.
const places: List<Place> =
  [Place.plant] + Dimension.all.flat_map(it => it.groups()).map(group => Place.group(group))

pub fn Place.label(self) -> Text {
  if self is :group(group) { group.label() } else { "Whole plant" }
}

// How much of its cause a fix takes away. A case named `all` would hide the list `FixSize.all`.
pub table FixSize | label: Str {
  all_of_it       | "All"
  half            | "Half"
}

pub data Fix { cause: Cause, place: Place, size: FixSize } where can_fix(cause, place)

// A press, a crew or a paper mill can't make the pages come sooner.
table can_fix(cause: Cause, place: Place) -> Bool {
  :late_pages | :plant or :group(:edition(_)) => true
  :late_pages | _                             => false
  _           | _                             => true
}

pub fn places_for(cause: Cause) -> List<Place> { places.filter(place => can_fix(cause, place)) }

// All of a cause, for the whole plant, which is what ticking it chooses.
pub fn removal(cause: Cause) -> Fix { Fix { cause, place: :plant, size: :all_of_it } }

pub fn Fix.covers(self, run: Run) -> Bool {
  // The claims about fixes all call this, so it's held to the run's own four labels.
  claim result
    == (@place == :plant
      or @place == :group(:press(run.press))
      or @place == :group(:edition(run.edition))
      or @place == :group(:crew(run.crew))
      or @place == :group(:supplier(run.supplier)))

  match @place {
    :plant => true
    :group(:press(press)) => run.press == press
    :group(:edition(edition)) => run.edition == edition
    :group(:crew(crew)) => run.crew == crew
    :group(:supplier(supplier)) => run.supplier == supplier
  }
}

// Adds a fix, in place of any other of its cause and place. They're kept in the order of the
// causes, and then of the places.
pub fn choose(chosen: [Fix], fix: Fix) -> List<Fix> {
  claim every other: Fix {
    result.has(other)
      == if (other.cause, other.place) == (fix.cause, fix.place) {
        other == fix
      } else {
        chosen.has(other)
      }
  }

  // Unless that halves a fix of all of it, it adds one or enlarges one.
  claim if fix.size == :all_of_it or not chosen.has(Fix { ..fix, size: :all_of_it }) {
    goes_as_far(result, chosen)
  }

  others = chosen.filter(other => other.cause != fix.cause or other.place != fix.place)
  (others + [fix]).sorted_by(
    it => (Int(it.cause), places.find(it.place) else panic("Every place is listed."))
  )
}

// The rule itself: what's left of some time that an activity took in a run. Only the largest fix
// counts, however many cover the run, and half a millisecond goes against it.
pub spec fn left_of(ms: Int, activity: Activity, run: Run, fixes: [Fix]) -> Int {
  if is_fixed(activity, :all_of_it, run, fixes) {
    0
  } else if is_fixed(activity, :half, run, fixes) {
    ms - ms / 2
  } else {
    ms
  }
}

pub spec fn is_fixed(activity: Activity, size: FixSize, run: Run, fixes: [Fix]) -> Bool {
  any fix in fixes {
    fix.cause == activity and fix.size == size and fix.covers(run)
  }
}

// Each fix in `fewer` is in `more` too, or has been enlarged there.
pub spec fn goes_as_far(more: [Fix], fewer: [Fix]) -> Bool {
  every fix in fewer { more.has(fix) or more.has(Fix { ..fix, size: :all_of_it }) }
}

// What some fixes come to in one run. A replay works this out once for each run, so that it needn't
// go through all the fixes for every minute. A cause that's in both lists is removed.
pub data Cuts { removed: List<Cause>, halved: List<Cause> }

pub spec fn Cuts.are_for(self, run: Run, fixes: [Fix]) -> Bool {
  every cause: Cause {
    @removed.has(cause) == is_fixed(cause, :all_of_it, run, fixes)
      and @halved.has(cause) == is_fixed(cause, :half, run, fixes)
  }
}

pub fn cuts_in(run: Run, fixes: [Fix]) -> Cuts {
  claim result.are_for(run, fixes)

  Cuts { removed: fixed_causes(:all_of_it, run, fixes), halved: fixed_causes(:half, run, fixes) }
}

fn fixed_causes(size: FixSize, run: Run, fixes: [Fix]) -> List<Cause> {
  claim every cause: Cause { result.has(cause) == is_fixed(cause, size, run, fixes) }

  causes.filter(cause => {
    fixes.any(fix => fix.cause == cause and fix.size == size and fix.covers(run))
  })
}
