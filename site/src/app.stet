import ./keyboard
import ./views/controls { Controls }
import ./views/field { Field }

view Page() {
  <main class="light" on.keydown={keyboard.press(event)}>
    <header>
      <h1>"Reading the Snow Crust"</h1>
      <p>"Find the thin snow, so that the herd can eat."</p>
    </header>
    <Field/>
    <div class="panel"><Controls/></div>
  </main>
}
