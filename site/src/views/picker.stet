// Chooses a pasture, by its size, its level and its number.
import icons { Icon }
import ../journal { PastureId }
import ../rules/grid { Width }
import ../rules/level { Level }
import ../saving
import ../session

const widths: List<Width> = [4, 5, 6, 7]
const numbers_shown = 7

pub view Picker() {
  live first_shown = max(1, session.id.number - numbers_shown / 2)

  <section class="picker" aria-label="Choose a pasture">
    <div class="sizes">
      <div class="segmented" role="group" aria-label="Size">
        for width in widths {
          <button
            aria-pressed={width == session.id.width}
            on.click={session.go_to(saving.journal.latest_of(width, session.id.level))}
          >
            "{width}×{width}"
          </button>
        }
      </div>
      <div class="segmented" role="group" aria-label="Level">
        for level in Level.all {
          <button
            aria-pressed={level == session.id.level}
            on.click={session.go_to(saving.journal.latest_of(session.id.width, level))}
          >
            {level.label}
          </button>
        }
      </div>
    </div>
    <div class="trail">
      <span class="muted">"Pasture"</span>
      for number in @first_shown..@first_shown + numbers_shown {
        if session.id.plus(number - session.id.number) is some(id) { <Stop id={id}/> }
      }
    </div>
    <button class="ghost" disabled={not session.has_begun} on.click={session.start_over()}>
      <Icon name={icons.rotate_ccw}/>"Start over"
    </button>
  </section>
}

view Stop(id: PastureId) {
  live is_solved = saving.journal.entry(id).is_solved

  <button
    class="plain"
    class.solved={@is_solved}
    aria-label="Pasture {id.number}{if @is_solved { ", solved" } else { "" }}"
    aria-current={id == session.id}
    on.click={session.go_to(id)}
  >
    "{id.number}" if @is_solved { <Icon name={icons.check}/> }
  </button>
}
