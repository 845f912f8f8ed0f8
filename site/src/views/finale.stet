// The card that takes the place of the controls once the pasture is solved.
import ../rules/grid { Width }
import ../saving
import ../session

pub view Finale() {
  live help = if session.hints_used.number == 0 {
    "without a hint"
  } else {
    "with {session.hints_used.number.with_noun("hint", "hints")}"
  }

  <section class="finale" aria-label="Solved">
    <div id="finale" tabindex="-1" autofocus on.mount={Window.scroll_into_view("finale")}>
      <h2>"Lichen!"</h2>
      <p>"You read the crust {@help}. The herd digs at the 1s, where the snow is thinnest."</p>
    </div>
    <div class="row">
      if session.id.plus(1) is some(next) {
        <button class="primary" on.click={session.go_to(next)}>"Next pasture"</button>
      }
      if Width.of(session.width + 1) is some(wider) {
        <button on.click={session.go_to(saving.journal.latest_of(wider, session.id.level))}>
          "Try {wider}×{wider}"
        </button>
      }
    </div>
  </section>
}
