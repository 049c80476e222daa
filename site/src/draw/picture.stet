// Draws the world, from back to front.
import browser
import gpu
import graphics as g
import shading { black }
import ../layout
import ../world { World }
import ./beans { Sprite }
import ./machine
import ./shapes { Look }

pub fn draw(world: World, canvas: HTMLCanvasElement) {
  frame = g.Frame.new(canvas)
  camera = layout.camera(F32(frame.width), F32(frame.height))
  look = Look { pixel: camera.size.y / F32(frame.height), time: 0.0 }
  sprites = List.filled_by(
    world.figures.size,
    id => Sprite.of(world.roaster.batch.beans[id], world.figures[id]),
  )
  frame.render_to_screen(black, (edit pass) => {
    pass.camera = camera
    pass.fill(pixel => machine.color_at(pixel.position_2d(), look))
    pass.draw_quads(
      gpu.Buffer.of(sprites),
      :alpha,
      sprite => sprite.quad(),
      (pixel, sprite) => sprite.color_at(pixel, look),
    )
  })
}
