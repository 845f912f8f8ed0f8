// When the pictures are painted.
import browser

// Even a still picture has to be painted again if the window changes size, or if the browser's
// graphics restart, which wipes its canvas.
pub fn wait_until_stale(canvas: HTMLCanvasElement) {
  await race(
    () => await Window.wait_for(["resize"]),
    () => { _ = await canvas.next_contextrestored() },
  )
}

// Waits for the next frame of a slow animation, and returns its time in seconds. Someone may think
// over a puzzle for an hour, so these take few frames, and none if the person has asked for
// stillness.
pub fn next_slow_frame(canvas: HTMLCanvasElement) -> F64 {
  if is_reduced() { await wait_until_stale(canvas) } else { await sleep(70ms) }
  await next_frame()
}

pub fn next_frame() -> F64 { (await Window.next_frame()) / 1000.0 }

pub fn is_reduced() -> Bool { Window.matches_media("(prefers-reduced-motion: reduce)") }
