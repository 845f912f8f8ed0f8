import widgets/dialog
import widgets/toasts
import ./journal { Journal }
import ./keyboard
import ./rules/game { Game }
import ./session
import ./views/backdrop { Backdrop }
import ./views/coach { Coach }
import ./views/controls { Controls }
import ./views/finale { Finale }
import ./views/help { Help }
import ./views/picker { Picker }
import ./views/field { Field }

// Undo doesn't last, and can't bring a win back, so a game only goes once the player has agreed.
claim before Game.clear() { dialog.confirm returned true }
claim before Journal.forget_win(_) { dialog.confirm returned true }

view Page() {
  <main on.keydown={keyboard.press(event)}>
    <Backdrop/>
    <header>
      <h1>"Reading the Snow Crust"</h1>
      <p>"Find the thin snow, so that the herd can eat."</p>
    </header>
    <div class="corner"><Help/></div>
    <Field/>
    <div class="panel">
      if session.is_won { <Finale/> } else { <Controls/><Coach/> }
      <Picker/>
    </div>
    <dialog.ConfirmDialog/>
    <toasts.ToastList/>
  </main>
}
