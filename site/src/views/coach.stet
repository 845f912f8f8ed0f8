// The card that talks the player through the selected cell's patch.
import ../rules/puzzle { Patch }
import ../rules/tally { count_up, sorted_tints }
import ../session
import ../words
import ./lineup { Lineup }

pub view Coach() {
  <section class="coach" aria-label="The selected patch">
    if session.game.pasture.puzzle.patch_of(session.selected) is some(patch) {
      <Lineup
        tints={sorted_tints(patch, session.options, session.threshold)}
        hoofprint={patch.hoofprint}
        threshold={session.threshold}
      />
      <div role="status">
        if words.warning(session.clashes) is some(warning) { <p class="warning">{warning}</p> }
        <Reading patch={patch}/>
      </div>
    }
  </section>
}

view Reading(patch: Patch) {
  <p class="reading">
    "{words.limit(patch, session.threshold)} "
    <strong>{words.standing(count_up(patch, session.options, session.threshold))}</strong>
  </p>
}
