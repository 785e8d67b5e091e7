// The week's best fixes, each of which is added by a press.
import icons { Icon }
import ../rules/shortlist { Prospect }
import ../state/what_if
import ../words

// A row goes once it's pressed, and then the list takes the focus.
pub view Shortlist() {
  <div class="shortlist" tabindex="-1" role="group" aria-labelledby="shortlist-title">
    <h3 class="kicker" id="shortlist-title">"The week's best fixes"</h3>
    if what_if.shortlist.is_empty() {
      <p>{why_empty(what_if.replayed_week.sum(outcome => outcome.late_count()))}</p>
    } else {
      <p>"Press one to add it. Its figures are for the whole week, on top of the chosen fixes."</p>
      <ol>
        for prospect in what_if.shortlist { <li><Row prospect={prospect}/></li> }
      </ol>
    }
  </div>
}

view Row(prospect: Prospect) {
  <button
    class="plain prospect step-{prospect.fix.cause.step.name}"
    on.click={what_if.choose(prospect.fix)}
  >
    <Icon name={icons.plus}/>
    <span class="fix">{words.capitalized(words.fix(prospect.fix))}</span>
    <b class="trucks">{words.saves(prospect.trucks, is_more: what_if.is_replaying)}</b>
    <small class="minutes">"{words.minutes(prospect.minutes)} less lateness"</small>
  </button>
}

table why_empty(late_count: Int) -> Text {
  0    => "No truck is still late, on any night of the week."
  1    => "One truck is still late this week, but no one fix that the shortlist tries would save it."
  else => "{words.capitalized(words.trucks(late_count))} are still late this week, but no one fix that the shortlist tries would save any."
}

expect why_empty(1).starts_with("One truck is still late")
expect why_empty(3).starts_with("Three trucks are still late")
