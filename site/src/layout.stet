// Where the parts of the machine are in the picture. Places are in cells, from the board's top left
// corner, with y running down.
import shading { Camera2d, Vec2, vec2 }
import ./board

pub const board_size: Vec2 = vec2(F32(board.columns), F32(board.rows))

// The part of the picture that's always in view.
pub const top_left: Vec2 = vec2(-5.5, -6.5)
pub const size: Vec2 = vec2(73.0, 82.0)

// The duct runs above the board, and then down its right side as the flue.
pub const duct_y: F32 = -3.2
pub const flue_x: F32 = 64.2
pub const flue_end_y: F32 = 58.0
pub const pipe_radius: F32 = 1.7

pub const funnel_tip: Vec2 = vec2(30.0, 59.0)

pub const tray_middle: Vec2 = vec2(31.0, 66.7)
pub const tray_half_size: Vec2 = vec2(35.3, 6.2)
pub const tray_label_y: F32 = 74.9

// Shows all of the machine, as large as it fits and in the middle of a canvas.
pub fn camera(width: F32, height: F32) -> Camera2d {
  canvas = vec2(max(width, 1.0), max(height, 1.0))
  shown = canvas * max(size.x / canvas.x, size.y / canvas.y)
  Camera2d { top_left: top_left + (size - shown) / 2.0, size: shown }
}
