// The card that talks the player through a hint, or else through the selected cell's patch.
import ../rules/game { Advice }
import ../rules/median { Threshold }
import ../rules/puzzle { Patch }
import ../rules/tally { count_up, sorted_tints }
import ../session
import ../words
import ./lineup { Hoof, Lineup }

pub view Coach() {
  <section
    id="coach"
    class="coach"
    class.advising={session.advice is not none}
    aria-label="Reasoning"
    aria-live="polite"
  >
    if session.advice is some(advice) {
      <Explanation advice={advice}/>
    } else if session.game.pasture.puzzle.patch_of(session.selected) is some(patch) {
      <Reading patch={patch}/>
    }
  </section>
}

view Reading(patch: Patch) {
  if not session.has_begun {
    <p class="welcome">
      "Fill each row and column with 1 to {session.width}. A hoofprint " <Hoof/>
      " is the middle value of its patch. Pick a cell, and slide the threshold."
    </p>
  }
  if words.warning(session.clashes) is some(warning) { <p class="warning">{warning}</p> }
  <PatchLineup patch={patch} threshold={session.threshold}/>
  <p class="reading">
    "{words.limit(patch, session.threshold)} "
    <strong>{words.standing(count_up(patch, session.options, session.threshold))}</strong>
  </p>
}

view Explanation(advice: Advice) {
  fn follow() {
    session.follow_hint()
    if session.is_won { return }
    Window.focus("hint")

    // On a phone on its side, reading the hint may have scrolled the number keys away.
    Window.scroll_into_view("controls")
  }

  if advice.forcing() is some(forcing) {
    <PatchLineup patch={forcing.patch} threshold={forcing.threshold}/>
  }
  <p class="advice">{words.explain(advice, session.game)}</p>
  <button on.click={follow()}>{words.offer(advice)}</button>
}

view PatchLineup(patch: Patch, threshold: Threshold) {
  <Lineup
    tints={sorted_tints(patch, session.options, threshold)}
    hoofprint={patch.hoofprint}
    threshold={threshold}
  />
}
