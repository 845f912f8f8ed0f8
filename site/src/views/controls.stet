// The threshold slider, and the buttons that change the selected cell.
import icons { Icon }
import ../rules/grid { thicknesses }
import ../rules/median { Side, side_of }
import ../session
import ../words

pub view Controls() {
  <section id="controls" class="controls" aria-label="Controls" style.--width="{session.width}">
    <label class="strike-out">
      <input
        type="checkbox"
        role="switch"
        checked={session.is_striking}
        on.change={session.set_striking(checked)}
      />
      "Strike out"
    </label>
    <div class="keys" class.striking={session.is_striking}>
      for number in thicknesses(session.width) { <NumberKey number={number}/> }
    </div>
    <Slider/>
    <div class="marks"><Mark side={:thinner}/><Mark side={:thicker}/></div>
    <div class="tools">
      <button class="ghost" disabled={not session.can_erase} on.click={session.play(:erase)}>
        <Icon name={icons.eraser}/>"Erase"
      </button>
      <button class="ghost" disabled={not session.can_undo} on.click={session.undo_step()}>
        <Icon name={icons.undo_2}/>"Undo"
      </button>
      <button class="ghost" disabled={not session.can_redo} on.click={session.redo_step()}>
        <Icon name={icons.redo_2}/>"Redo"
      </button>
      <button id="hint" class="primary" on.click={await show_hint()}>
        <Icon name={icons.lightbulb}/>"Hint"
      </button>
    </div>
  </section>
}

view NumberKey(number: Int) {
  live is_struck = session.can_mark and session.selected_note.struck.has(number)

  <button
    class={side_of(number, session.threshold).name}
    aria-label={if session.is_striking { "Strike out {number}" } else { "Write {number}" }}
    aria-pressed={if session.is_striking { some(@is_struck) } else { none }}
    disabled={not if session.is_striking { session.can_mark } else { session.can_write }}
    on.click={session.enter(number)}
  >
    "{number}"
  </button>
}

// On a phone, the card that explains the hint may be below the window.
fn show_hint() {
  session.show_hint()
  await next_draw()
  Window.scroll_into_view("coach")
}

// The thumb points between the two number keys that the threshold divides.
view Slider() {
  <div class="slider" style.--threshold="{session.threshold}">
    <input
      type="range"
      aria-label="Threshold"
      aria-valuetext={words.half(session.threshold)}
      min="1"
      max={session.width - 1}
      value={Int(session.threshold)}
      on.input={session.move_threshold(value)}
      on.keydown={if event.key.starts_with("Arrow") { event.stop_propagation() }}
    />
    <span class="thumb" aria-hidden="true">{words.half(session.threshold)}</span>
  </div>
}

view Mark(side: Side) {
  <button
    class={side.name}
    aria-pressed={session.can_mark and session.selected_note.has_mark(side, session.threshold)}
    disabled={not session.can_mark}
    on.click={session.mark(side)}
  >
    "Mark {words.beyond(side, session.threshold)}"
  </button>
}
