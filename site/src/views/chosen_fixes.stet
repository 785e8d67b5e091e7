import icons { Icon }
import ../state/what_if
import ../words

// The chosen fixes in words, each as a button that puts it back.
pub view ChosenFixes() {
  <ul class="chosen-fixes">
    for fix in what_if.chosen key fix {
      name = words.fix_among(fix, what_if.chosen)
      <li>
        <button class="small" aria-label="Put back {name}" on.click={what_if.put_back(fix)}>
          {words.capitalized(name)}
          <Icon name={icons.undo_2}/>
        </button>
      </li>
    }
  </ul>
}
