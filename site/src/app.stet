import browser
import ./picture/board { Scene }
import ./rules/game { Game }
import ./rules/pasture

var game = Game(pasture.numbered(4, 1))

live scene = Scene { game: @game }

task paint_board {
  restart on @scene

  await next_draw()
  canvas = document.element("canvas#board")
  loop {
    board.paint(canvas, @scene)
    await Window.wait_for(["resize"])
  }
}

view Page() {
  <main class="light">
    <h1>"Reading the Snow Crust"</h1>
    <div class="board"><canvas id="board" role="img" aria-label="The pasture"></canvas></div>
  </main>
}
