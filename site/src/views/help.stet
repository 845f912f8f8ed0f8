// The rules, with worked examples.
import icons { Icon }
import widgets/dialog
import widgets/shortcuts
import ../keyboard
import ./lineup { Hoof, Lineup }

pub view Help() {
  var is_open = false

  <button class="opener" aria-label="How to play" on.click={@is_open = true}>
    <Icon name={icons.circle_question_mark}/><span>"How to play"</span>
  </button>
  if @is_open {
    <dialog.Dialog class="help" aria-labelledby="help-title" on.close={@is_open = false}>
      <h2 id="help-title" tabindex="-1" autofocus>"How to read the crust"</h2>
      <Rules/>
      <Example/>
      <Striking/>
      <HardSteps/>
      <Keys/>
      <footer>
        <button class="primary" on.click={@is_open = false}>"Back to the pasture"</button>
      </footer>
    </dialog.Dialog>
  }
}

view Rules() {
  <p>
    "Reindeer can only paw through thin snow. Work out how thick the crust is in every cell, and they'll dig at the 1s."
  </p>
  <ul>
    <li>"Each row and each column holds every thickness once."</li>
    <li>
      "A hoofprint " <Hoof/> " gives the " <strong>"median"</strong>
      " of its outlined patch: the middle value once they're sorted."
    </li>
    <li>"Repeats count separately, so the median of 1, 4, 1 is 1."</li>
  </ul>
}

view Example() {
  <h3>"Count, don't guess"</h3>
  <p>
    "The slider sets a threshold, and tints each cell that's sure to be thinner or thicker. Here it's at 2½:"
  </p>
  <Lineup tints={[:thinner, :thinner, none, none, :thicker]} hoofprint={4} threshold={2}/>
  <p>
    "The middle of these five is a 4, so only two can be thinner, and two already are. Mark both undecided cells thicker, and their small numbers, which show what could still fit, will narrow."
  </p>
  <p>
    "The dots beside a hoofprint count that room for you. When they're all filled, the rest of the patch is on the hoofprint's side. Try the slider just below and just above each hoofprint."
  </p>
  <p>
    "If you're stuck, "
    <strong>"Hint"</strong>
    " starts from the selected cell, and then tries the rest of its patch. But the two hard steps below come in their own order, whatever is selected."
  </p>
}

view Striking() {
  <h3>"Strike out a number"</h3>
  <p>
    "To note “not 3”, turn on " <strong>"Strike out"</strong>
    " and press 3. The cell's small 3 is " <s>"crossed out"</s>
    ", and no longer counts. Press 3 again to restore it, and turn the switch off to write."
  </p>
}

view HardSteps() {
  <h3>"Two more steps, for hard pastures"</h3>
  <p>
    <strong>"Confined."</strong>
    " A patch always holds its own middle value. If all the cells that could be that value lie in one row or column, strike it from the rest of that line."
  </p>
  <TwoRows squares={["2 3", "1", "2 3 4", "2 3 4", "", "", "1", ""]} patch={[2, 3, 6]} ringed={0}/>
  <p>
    "This patch's 2 must be in the top row. So strike the 2 in the ringed cell, which leaves 3."
  </p>
  <p>
    <strong>"Spoken for."</strong>
    " Say a patch has room for just one more cell across the threshold, and a row or column can only put a number from that side in the patch's undecided cells. That number takes the room, so mark the patch's other undecided cells to the hoofprint's side."
  </p>
  <TwoRows
    squares={["", "", "", "2 3", "1 2 3", "1 2 3", "1 2 3 4", "2 3 4"]}
    patch={[3, 6, 7]}
    ringed={3}
  />
  <p>
    "The bottom row's 4 must be in this patch, and takes its only room above 2½. So mark the ringed cell thinner, which leaves 2."
  </p>
}

// Two rows of a 4×4, with what each square could be, and a patch whose hoofprint is 2.
view TwoRows(squares: [Str], patch: [Int], ringed: Int) {
  <div class="two-rows">
    for place, numbers in squares key place {
      <div class.patch={patch.has(place)}>
        if place == patch[0] { <b><Hoof/>"2"</b> }
        <span class.ringed={place == ringed}>{numbers}</span>
      </div>
    }
  </div>
}

view Keys() {
  <details>
    <summary>"Keyboard"</summary>
    <p>"The arrows choose a cell, and the digits write or strike in it."</p>
    <shortcuts.Sheet commands={keyboard.listed}/>
  </details>
}
