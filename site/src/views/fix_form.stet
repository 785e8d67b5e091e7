// Makes up any fix, from its cause, its place and its size.
import icons { Icon }
import ../rules/activities { Cause, causes }
import ../rules/fixes { Fix, Place, FixSize, places_for }
import ../rules/groups { Dimension }
import ../state/what_if

pub view FixForm() {
  var cause: Cause = :web_break
  var place = Place.plant
  var size = FixSize.half
  live places = places_for(@cause)

  fn set_cause(chosen: Cause) {
    @cause = chosen
    if not @places.has(@place) { @place = :plant }
  }

  fn set_place(label: Str) {
    @place = @places.first_where(it => it.label() == label) else panic("That place isn't offered.")
  }

  <form
    class="fix-form"
    aria-labelledby="fix-form-title"
    on.submit={what_if.choose(Fix { cause: @cause, place: @place, size: @size })}
  >
    <h3 class="kicker" id="fix-form-title">"Or make up a fix"</h3>
    <label>
      "Cause to fix"
      <select value={@cause} on.change={set_cause(value)}>
        for choice in causes key choice { <option value={choice.name}>{choice.label}</option> }
      </select>
    </label>
    <label>
      "Place"
      <select value={@place.label()} on.change={set_place(value)}>
        <option value={Place.plant.label()}>{Place.plant.label()}</option>
        for dimension in Dimension.all {
          groups = dimension.groups().filter(group => @places.has(:group(group)))
          if groups.is_empty() { continue }
          <optgroup label={dimension.label}>
            for group in groups key group { <option value={group.label()}>{group.label()}</option> }
          </optgroup>
        }
      </select>
    </label>
    <label>
      "Size"
      <select value={edit @size}>
        for choice in FixSize.all { <option value={choice.name}>{choice.label}</option> }
      </select>
    </label>
    <button><Icon name={icons.plus}/>"Add this fix"</button>
  </form>
}
