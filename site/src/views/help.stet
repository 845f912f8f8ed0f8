// The rules, with a worked example.
import icons { Icon }
import widgets/dialog
import widgets/shortcuts
import ../keyboard
import ./lineup { Hoof, Lineup }

pub view Help() {
  var is_open = false

  <button class="opener" aria-label="How to play" on.click={@is_open = true}>
    <Icon name={icons.circle_question_mark}/><span>"How to play"</span>
  </button>
  if @is_open {
    <dialog.Dialog class="help" aria-labelledby="help-title" on.close={@is_open = false}>
      <h2 id="help-title" tabindex="-1" autofocus>"How to read the crust"</h2>
      <Rules/>
      <Example/>
      <Keys/>
      <footer>
        <button class="primary" on.click={@is_open = false}>"Back to the pasture"</button>
      </footer>
    </dialog.Dialog>
  }
}

view Rules() {
  <p>
    "Reindeer can only paw through thin snow. Work out how thick the crust is in every cell, and they'll dig at the 1s."
  </p>
  <ul>
    <li>"Each row and each column holds every thickness once."</li>
    <li>
      "A hoofprint " <Hoof/> " gives the " <strong>"median"</strong>
      " of its outlined patch: the middle value once they're sorted."
    </li>
    <li>"Repeats count separately, so the median of 1, 4, 1 is 1."</li>
  </ul>
}

view Example() {
  <h3>"Count, don't guess"</h3>
  <p>
    "The slider sets a threshold, and tints each cell that's sure to be thinner or thicker. Here it's at 2½:"
  </p>
  <Lineup tints={[:thinner, :thinner, none, none, :thicker]} hoofprint={4} threshold={2}/>
  <p>
    "The middle of these five is a 4, so only two can be thinner, and two already are. Mark both undecided cells thicker, and their small numbers, which show what could still fit, will narrow."
  </p>
  <p>
    "The dots beside a hoofprint count that room for you. When they're all filled, the rest of the patch is on the hoofprint's side. Try the slider just below and just above each hoofprint."
  </p>
}

view Keys() {
  <details>
    <summary>"Keyboard"</summary>
    <p>"The arrows choose a cell, and the digits write in it."</p>
    <shortcuts.Sheet commands={keyboard.listed}/>
  </details>
}
