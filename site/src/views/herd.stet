// The herd waits above the board, and comes down to dig once the pasture is solved.
import browser
import ../picture/grazing
import ../picture/herd
import ../session
import ./motion

pub view Herd() {
  live spots = if session.is_won { session.game.digging_spots() } else { [] }

  task animate {
    restart on @spots, session.width

    await next_draw()
    canvas = document.element("canvas#herd")
    if @spots.is_empty() { await wait_about(canvas) } else { await dig(canvas) }
  }

  <canvas id="herd" aria-hidden="true"></canvas>
}

fn wait_about(canvas: HTMLCanvasElement) {
  var now = await motion.next_frame()
  loop {
    grazing.paint(canvas, herd.waiting(session.width, now))
    now = await motion.next_slow_frame(canvas)
  }
}

fn dig(canvas: HTMLCanvasElement) {
  (spots, width) = (session.game.digging_spots(), session.width)
  settled = herd.time_to_settle(width)
  var now = await motion.next_frame()
  start = if motion.is_reduced() { now - settled } else { now }
  loop {
    grazing.paint(canvas, herd.digging(spots, width, now - start))
    now = if now < start + settled {
      await motion.next_frame()
    } else {
      await motion.next_slow_frame(canvas)
    }
  }
}
