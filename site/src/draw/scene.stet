// Draws a World, from far to near.
import browser
import gpu
import graphics { Frame }
import shading { Camera2d, Vec2, black, gray, vec2 }
import ../life/world { World }
import ./figure
import ./garden
import ./light { Light }
import ./seabed

pub fn draw(world: World, canvas: HTMLCanvasElement) {
  frame = Frame(canvas)
  size = world.habitat.lagoon.size
  light = Light(world.habitat.time(), size, size.y / F32(frame.height) * 1.3)
  frame.render_to_screen(black, (edit pass) => {
    pass.camera = Camera2d { top_left: Vec2.zero(), size }
    pass.fill(pixel => seabed.color_at(pixel.position_2d(), light))
    pass.draw_quads(
      gpu.Buffer.of(garden.corals(world.habitat)),
      :premultiplied,
      piece => piece.quad(),
      (pixel, piece) => piece.color_at(pixel.position_2d(), light),
    )
    pass.draw_quads(
      gpu.Buffer.of(figure.all(world)),
      :premultiplied,
      one => one.quad(),
      (pixel, one) => one.color_at(pixel.uv, pixel.position_2d(), light),
    )
    pass.fill_with_alpha(:premultiplied, pixel => {
      vignette = (pixel.uv - vec2(0.5, 0.48)).length_squared()
      light.beams(pixel.position_2d()).with_alpha(vignette * vignette * 1.9)
    })
  })
}
