import browser
import ../picture/sky
import ./motion

pub view Backdrop() {
  <canvas id="sky" aria-hidden="true" on.mount={await animate(element)}></canvas>
}

fn animate(canvas: HTMLCanvasElement) {
  sky.paint(canvas, await motion.next_frame())
  loop { sky.paint(canvas, await motion.next_slow_frame(canvas)) }
}
