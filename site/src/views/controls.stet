// The buttons that change the selected cell.
import icons { Icon }
import ../rules/grid { thicknesses }
import ../session

pub view Controls() {
  <section class="controls" aria-label="Controls" style.--width="{session.width}">
    <div class="keys">
      for number in thicknesses(session.width) {
        <button
          aria-label="Write {number}"
          disabled={not session.can_write}
          on.click={session.play(:write(number))}
        >
          "{number}"
        </button>
      }
    </div>
    <div class="tools">
      <button class="ghost" disabled={not session.can_erase} on.click={session.play(:erase)}>
        <Icon name={icons.eraser}/>"Erase"
      </button>
      <button class="ghost" disabled={not session.can_undo} on.click={session.undo_step()}>
        <Icon name={icons.undo_2}/>"Undo"
      </button>
      <button class="ghost" disabled={not session.can_redo} on.click={session.redo_step()}>
        <Icon name={icons.redo_2}/>"Redo"
      </button>
    </div>
  </section>
}
