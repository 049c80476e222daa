// Draws the world, from back to front.
import browser
import gpu
import graphics as g
import shading { Quad, black }
import ../batch { BeanId }
import ../layout { board_size }
import ../sealing
import ../setup { Setup, hottest }
import ../world { World }
import ./beans { Sprite }
import ./chamber { Nozzle }
import ./lens
import ./machine
import ./shapes { Look }
import ./threads { Mote }
import ./vapor
import ./wind { Breath }

// What's kept on the GPU between frames, and the world's step that it has reached.
pub type Picture { motes: gpu.Buffer<Mote>, steps: Int = 0 }

pub fn Picture.new() -> Picture { Picture { motes: threads.new_motes() } }

pub fn Picture.draw(edit self, world: World, setup: Setup, canvas: HTMLCanvasElement) {
  air = wind.grid_of(world.roaster.air)
  threads.carry(edit @motes, air, F32((world.steps - @steps).clamp(0, 6)), world.steps)
  @steps = world.steps

  frame = g.Frame.new(canvas)
  camera = layout.camera(F32(frame.width), F32(frame.height))
  look = Look { pixel: camera.size.y / F32(frame.height), time: F32(world.steps % 36_000) / 60.0 }
  frame.render_to_screen(black, (edit pass) => {
    pass.camera = camera
    pass.fill(pixel => {
      at = pixel.position_2d()
      machine.color_at(at, wind.glow_at(air, at, look), look)
    })

    threads.draw(edit pass, @motes, air, look)
    draw_chamber(edit pass, world, setup, look)
    draw_beans(edit pass, world, air, look)
    pass.draw_quads(
      gpu.Buffer.of(world.puffs.all),
      :alpha,
      puff => vapor.quad_of(puff),
      (pixel, puff) => vapor.color_of(puff, pixel),
    )
    if world.followed is some(id) {
      lens.draw(edit pass, sprite_of(world, id), world.trail, look)
    }
  })
}

fn draw_chamber(edit pass: g.RenderPass, world: World, setup: Setup, look: Look) {
  (walls, solidity) = (chamber.wall_grid(setup.chamber), world.solidity)
  pass.draw_quads(
    gpu.Buffer.of([Quad.rectangle(board_size / 2.0, board_size, 0.0)]),
    :alpha,
    whole_board => whole_board,
    (pixel, _) => chamber.wall_color(walls, pixel.position_2d(), solidity, look),
  )

  fire = world.roaster.fan * F64(world.roaster.setting(setup).celsius) / F64(hottest)
  var nozzles = List<Nozzle>()
  for k, is_sealed in sealing.sealed_jets(setup.chamber) {
    jet = setup.chamber.jets[k]
    nozzles.push(Nozzle.of(jet, if is_sealed { 0.0 } else { fire * F64(jet.strength) / 100.0 }))
  }

  pass.draw_quads(
    gpu.Buffer.of(nozzles),
    :alpha,
    nozzle => nozzle.quad(),
    (pixel, nozzle) => nozzle.color_at(pixel.position_2d(), solidity, look),
  )
}

fn draw_beans(edit pass: g.RenderPass, world: World, air: g.Grid<Breath>, look: Look) {
  sprites = List.filled_by(batch.size, id => sprite_of(world, id))
  pass.draw_quads(
    gpu.Buffer.of(sprites),
    :alpha,
    sprite => sprite.quad(),
    (pixel, sprite) => sprite.color_at(pixel, wind.firelight_at(air, sprite.figure.at), look),
  )
}

fn sprite_of(world: World, id: BeanId) -> Sprite {
  Sprite.of(world.roaster.batch.beans[id], world.figures[id])
}
