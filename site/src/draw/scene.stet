// Draws a World, from far to near.
import browser
import gpu
import graphics { Frame, RenderPass }
import shading { Camera2d, Vec2, black, gray, vec2 }
import ../life/world { World }
import ./coral { Coral }
import ./drifters
import ./figure { Figure }
import ./garden
import ./handiwork { Handiwork }
import ./light { Light }
import ./mark { Mark }
import ./seabed
import ./signs

pub fn draw(world: World, work: Handiwork, canvas: HTMLCanvasElement) {
  frame = Frame(canvas)
  size = world.habitat.lagoon.size
  light = Light(world.habitat.time(), size, size.y / F32(frame.height) * 1.3)
  frame.render_to_screen(black, (edit pass) => {
    pass.camera = Camera2d { top_left: Vec2.zero(), size }
    pass.fill(pixel => seabed.color_at(pixel.position_2d(), light))
    draw_marks(edit pass, drifters.fry(light) + signs.on_sand(world.habitat), light)
    draw_corals(
      edit pass,
      garden.corals(world.habitat) + handiwork.corals(world.habitat, work),
      light,
    )
    draw_marks(edit pass, drifters.motes(light) + drifters.bubbles(light), light)
    draw_marks(edit pass, signs.behind_fish(world.habitat), light)
    draw_figures(edit pass, figure.all(world), light)
    draw_sunbeams(edit pass, light)
    draw_marks(edit pass, signs.over_fish(world) + handiwork.marks(world, work), light)
  })
}

fn draw_corals(edit pass: RenderPass, corals: [Coral], light: Light) {
  pass.draw_quads(
    gpu.Buffer.of(corals),
    :premultiplied,
    one => one.quad(),
    (pixel, one) => one.color_at(pixel.position_2d(), light),
  )
}

fn draw_figures(edit pass: RenderPass, figures: [Figure], light: Light) {
  pass.draw_quads(
    gpu.Buffer.of(figures),
    :premultiplied,
    one => one.quad(),
    (pixel, one) => one.color_at(pixel.uv, pixel.position_2d(), light),
  )
}

fn draw_marks(edit pass: RenderPass, marks: [Mark], light: Light) {
  pass.draw_quads(
    gpu.Buffer.of(marks),
    :premultiplied,
    one => one.quad(),
    (pixel, one) => one.color_at(pixel.uv, pixel.position_2d(), light),
  )
}

// This also darkens the corners.
fn draw_sunbeams(edit pass: RenderPass, light: Light) {
  pass.fill_with_alpha(:premultiplied, pixel => {
    off_center = (pixel.uv - vec2(0.5, 0.48)).length_squared()
    light.beams(pixel.position_2d()).with_alpha(off_center * off_center * 1.9)
  })
}
