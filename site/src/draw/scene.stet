// Draws the meadow, from the ground up.
import browser
import gpu
import graphics as g
import shading
import ../meadow/meadow { Meadow }
import ./camera { Camera }
import ./light { Look }
import ./soil

// What stays on the GPU from frame to frame. All of it can be made again from the meadow.
pub type Scene { painted_soil: g.Texture, nests: gpu.Buffer<soil.Nest> }

pub fn Scene.new(meadow: Meadow) -> Scene {
  Scene { painted_soil: soil.paint(meadow.paths), nests: gpu.Buffer.of(soil.nests()) }
}

pub fn Scene.draw(self, canvas: HTMLCanvasElement, meadow: Meadow, camera: Camera) {
  frame = g.Frame.new(canvas)
  shown = camera.view()
  look = Look { time: F32(meadow.seconds()), pixel: shown.size.y / F32(frame.height) }
  frame.render_to_screen(shading.black, (edit pass) => {
    pass.camera = shown
    pass.fill(pixel => soil.color_at(pixel, @painted_soil, look))
    pass.draw_quads(
      @nests,
      :alpha,
      nest => nest.quad(),
      (pixel, nest) => nest.color_at(pixel.position_2d()),
    )
  })
}
