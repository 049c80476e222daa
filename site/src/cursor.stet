// A cross that the arrow keys move, so that every tool can be used without a pointer.
import vectors { vec2 }
import ./bench
import ./chamber { Position }

pub var at: Position = vec2(30.5, 27.0)

// A click also gives the canvas the focus, and a stray Space after that shouldn't draw. So the
// cross is hidden, and does nothing, until Tab or an arrow key brings it out.
pub var is_shown = false

// In cells. It can reach the whole of the window, and of the tray.
const long_stride = 5.0
const top_left: Position = vec2(-3.5, 0.0)
const bottom_right: Position = vec2(65.5, 72.0)

pub fn show() { @is_shown = true }

pub fn hide() {
  if @is_shown { bench.leave() }
  bench.release(:keyboard)
  @is_shown = false
}

pub fn press_key(event: KeyEvent) {
  if event.ctrl or event.alt or event.meta { return }
  stride = if event.shift { long_stride } else { 1.0 }
  match event.key {
    "ArrowLeft" => move_by(-stride, 0.0)
    "ArrowRight" => move_by(stride, 0.0)
    "ArrowUp" => move_by(0.0, -stride)
    "ArrowDown" => move_by(0.0, stride)
    " " | "Enter" if @is_shown => if not event.repeat { press_or_release() }
    else => return
  }

  event.prevent_default()
}

fn move_by(right: F64, down: F64) {
  show()
  @at = (@at + vec2(right, down)).max(top_left).min(bottom_right)
  bench.move(:keyboard, @at)
}

fn press_or_release() {
  if bench.holder == :keyboard { bench.release(:keyboard) } else { bench.press(:keyboard, @at) }
}
