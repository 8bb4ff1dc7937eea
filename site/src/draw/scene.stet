// Draws the meadow, from the ground up.
import browser
import gpu
import graphics as g
import shading
import ../meadow/ladybird { Ladybird }
import ../meadow/map { Path }
import ../meadow/meadow { Meadow }
import ../meadow/pose { Pose }
import ./ants { Figure }
import ./grass
import ./plants
import ./husks
import ./palette
import ./seeds { Grain }
import ./camera { Camera }
import ./jar
import ./ladybird_shape { Shape }
import ./light { Look }
import ./rubble
import ./soil

// What stays on the GPU from frame to frame. All of it can be made again from the meadow.
pub type Scene {
  painted_soil: g.Texture,
  nests: gpu.Buffer<soil.Nest>,
  blades: gpu.Buffer<grass.Blade>,
  rough: gpu.Buffer<rubble.Piece>,
  groundworks_seen: Size,
}

pub fn Scene.new(meadow: Meadow) -> Scene {
  Scene {
    painted_soil: soil.paint(meadow.paths),
    nests: gpu.Buffer.of(soil.nests()),
    blades: gpu.Buffer.of(grass.all_blades(meadow.paths)),
    rough: gpu.Buffer.of(rubble.all_pieces(meadow)),
    groundworks_seen: meadow.groundworks,
  }
}

pub fn Scene.draw(edit self, canvas: HTMLCanvasElement, meadow: Meadow, camera: Camera) {
  if @groundworks_seen != meadow.groundworks {
    @rough = gpu.Buffer.of(rubble.all_pieces(meadow))
    @groundworks_seen = meadow.groundworks
  }

  frame = g.Frame.new(canvas)
  shown = camera.view()
  look = Look { time: meadow.seconds(), pixel: shown.size.y / F32(frame.height) }
  frame.render_to_screen(shading.black, (edit pass) => {
    pass.camera = shown
    @draw_ground(edit pass, look)
    if meadow.watched is some(on) { draw_highlight(edit pass, meadow.paths[on]) }
    draw_husks(edit pass, meadow, look)
    draw_traffic(edit pass, traffic(meadow), look)
    @draw_plants(edit pass, meadow, look)
    if meadow.ladybird is some(walker) { draw_ladybird(edit pass, walker, look) }
    pass.fill_with_alpha(:multiply, pixel => light.sky(pixel.position_2d(), look.time).opaque())
    draw_jar(edit pass, meadow, camera, look)
  })
}

fn Scene.draw_ground(self, edit pass: g.RenderPass, look: Look) {
  pass.fill(pixel => soil.color_at(pixel, @painted_soil, look))
  pass.draw_quads(
    @nests,
    :alpha,
    nest => nest.quad(),
    (pixel, nest) => nest.color_at(pixel.position_2d()),
  )
  pass.draw_quads(
    @rough,
    :premultiplied,
    piece => piece.quad(),
    (pixel, piece) => piece.color_at(pixel.position_2d(), look),
  )
}

fn Scene.draw_plants(self, edit pass: g.RenderPass, meadow: Meadow, look: Look) {
  pass.draw_quads(
    @blades,
    :premultiplied,
    blade => blade.quad(look.time),
    (pixel, blade) => blade.color_at(pixel.uv, look),
  )
  pass.draw_quads(
    gpu.Buffer.of(plants.all_heads(meadow)),
    :premultiplied,
    head => head.quad(look.time),
    (pixel, head) => head.color_at(pixel.uv, look),
  )
}

// A white ribbon with dark edges shows up on any ground.
fn draw_highlight(edit pass: g.RenderPass, path: Path) {
  pass.draw_quads(
    gpu.Buffer.of(soil.footpaths_of(path)),
    :alpha,
    piece => piece.quad(7),
    (pixel, _) => {
      aside = (pixel.uv.y * 2 - 1).abs()
      color = shading.white.mix(light.shadow_color, shading.smoothstep(0.62, 0.72, aside))
      color.with_alpha(shading.smoothstep(1, 0.7, aside) * 0.85)
    },
  )
}

fn draw_husks(edit pass: g.RenderPass, meadow: Meadow, look: Look) {
  pass.draw_quads(
    gpu.Buffer.of(meadow.husks),
    :premultiplied,
    pinch => husks.quad(pinch),
    (pixel, pinch) => husks.color_at(pinch, pixel.position_2d(), look),
  )
}

// Everything that moves along the trails.
data Traffic { figures: List<Figure> = [], grains: List<Grain> = [] }

fn traffic(meadow: Meadow) -> Traffic {
  var seen = Traffic {}
  for delivery in meadow.deliveries { seen.grains.push(Grain.rolling(delivery, meadow.seconds())) }
  for on, trail in meadow.colony.trails {
    path = meadow.paths[on]
    end = path.plant()
    ripe_at = end.at + end.outward * 8
    seen.grains.push(Grain {
      seed: trail.ripe,
      at: ripe_at,
      lengthwise: end.outward.perpendicular(),
    })

    for lying in trail.fallen {
      lengthwise = shading.direction(F32(lying.at % 1000))
      seen.grains.push(Grain { seed: lying.seed, at: path.spot_at(lying.at).at, lengthwise })
    }

    for index, worker in trail.ants {
      pose = Pose.of(trail, path, index)
      seen.figures.push(Figure { pose, color: palette.caste_color(worker.caste) })
      seed = worker.load else continue
      lengthwise = pose.forward.perpendicular()
      seen.grains.push(Grain { seed, at: pose.jaws() + pose.forward, lengthwise, height: 1.6 })
    }
  }

  seen
}

fn draw_ants(edit pass: g.RenderPass, figures: List<Figure>, look: Look) {
  pass.draw_quads(
    gpu.Buffer.of(figures),
    :premultiplied,
    figure => figure.quad(),
    (pixel, figure) => figure.color_at(pixel.position_2d(), look),
  )
}

fn draw_traffic(edit pass: g.RenderPass, seen: Traffic, look: Look) {
  draw_ants(edit pass, seen.figures, look)
  pass.draw_quads(
    gpu.Buffer.of(seen.grains),
    :premultiplied,
    grain => grain.quad(),
    (pixel, grain) => grain.color_at(pixel.position_2d(), look),
  )
}

fn draw_ladybird(edit pass: g.RenderPass, walker: Ladybird, look: Look) {
  pass.draw_quads(
    gpu.Buffer.of([Shape { at: walker.at, forward: walker.forward, gait: walker.walked * 0.6 }]),
    :premultiplied,
    shape => shape.quad(),
    (pixel, shape) => shape.color_at(pixel.position_2d(), look),
  )
}

fn draw_jar(edit pass: g.RenderPass, meadow: Meadow, camera: Camera, in_meadow: Look) {
  if meadow.colony.jar.is_empty() { return }
  pass.camera = shading.Camera2d { top_left: shading.Vec2.zero(), size: camera.window }
  look = Look { time: in_meadow.time, pixel: in_meadow.pixel * camera.scale() }
  center = jar.center_in(camera.window)
  pass.draw_quads(
    gpu.Buffer.of([center]),
    :premultiplied,
    middle => jar.quad(middle),
    (pixel, middle) => jar.color_at(pixel.position_2d() - middle, look),
  )
  draw_ants(edit pass, jar.figures(meadow.colony.jar, center, look.time), look)
}
