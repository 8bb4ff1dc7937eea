// Draws the meadow, from the ground up.
import browser
import gpu
import graphics as g
import shading { Vec2 }
import ../meadow/meadow { Meadow }
import ./camera { Camera }
import ./grass
import ./husks
import ./jar
import ./ladybird_shape
import ./light { Shot }
import ./plants
import ./rubble
import ./soil
import ./traffic

// What stays on the GPU from frame to frame. All of it can be made again from the meadow.
pub type Scene {
  painted_soil: g.Texture,
  blades: gpu.Buffer<grass.Blade>,
  grass_size: Vec2,
  rough: gpu.Buffer<rubble.Piece>,
  ground_changes_seen: Size,
}

pub fn Scene.new(meadow: Meadow, camera: Camera) -> Scene {
  grass_size = grass.size_for(camera.window)
  Scene {
    painted_soil: soil.paint(meadow.paths),
    blades: gpu.Buffer.of(grass.all_blades(meadow.paths, grass_size)),
    grass_size,
    rough: gpu.Buffer.of(rubble.all_pieces(meadow)),
    ground_changes_seen: meadow.ground_changes,
  }
}

pub fn Scene.draw(edit self, canvas: HTMLCanvasElement, meadow: Meadow, camera: Camera) {
  if @ground_changes_seen != meadow.ground_changes {
    @rough = gpu.Buffer.of(rubble.all_pieces(meadow))
    @ground_changes_seen = meadow.ground_changes
  }

  needed = grass.size_for(camera.window)
  if @grass_size != needed {
    @grass_size = needed
    @blades = gpu.Buffer.of(grass.all_blades(meadow.paths, @grass_size))
  }

  frame = g.Frame.new(canvas)
  shown = camera.view()
  shot = Shot { time: meadow.seconds(), pixel: shown.size.y / F32(frame.height) }
  frame.render_to_screen(shading.black, (edit pass) => {
    pass.camera = shown
    soil.draw(edit pass, @painted_soil, shot)
    rubble.draw(edit pass, @rough, shot)
    if meadow.watched is some(:trail(on)) { soil.highlight(edit pass, meadow.paths[on]) }
    husks.draw(edit pass, meadow.husks, shot)
    traffic.draw(edit pass, meadow, shot)
    grass.draw(edit pass, @blades, shot)
    plants.draw(edit pass, meadow, shot)
    if meadow.ladybird is some(walker) { ladybird_shape.draw(edit pass, walker, shot) }
    pass.fill_with_alpha(:multiply, pixel => light.sky(pixel.position_2d(), shot.time).opaque())
    jar.draw(edit pass, meadow.colony.jar, camera, shot)
  })
}
