// What the tool in hand does at a place in the window, whether a pointer or a key put it there.
import shading { Vec2 }
import ../meadow/brush { Brush }
import ./player
import ./tools

// In CSS pixels, so that zooming in gives finer work.
pub live brush_radius: F32 = if tools.chosen is :pluck | :release | :teach { 16 } else { 32 }

pub fn tap(pixel: Vec2) {
  if tools.chosen == :look { player.meddle(:watch(dab_at(pixel))) } else { _ = start(pixel) }
}

// This and `extend` return the place in the meadow that the stroke has got to.
pub fn start(pixel: Vec2) -> Vec2 {
  brush = dab_at(pixel)
  use_tool(brush)
  brush.to
}

pub fn extend(from: Vec2, pixel: Vec2) -> Vec2 {
  brush = Brush { ..dab_at(pixel), from }

  // A drag sets ants down a little way apart, and not in a heap.
  if tools.chosen == :release and (brush.to - from).length() < brush.radius { return from }
  use_tool(brush, is_dragging: true)
  brush.to
}

fn dab_at(pixel: Vec2) -> Brush {
  Brush.dab(player.camera.to_meadow(pixel), @brush_radius / player.camera.scale())
}

fn use_tool(brush: Brush, is_dragging: Bool = false) {
  match tools.chosen {
    :look => {}
    :gravel => player.meddle(:cover(brush, :gravel))
    :straw => player.meddle(:cover(brush, :straw))
    :sweep => player.meddle(:cover(brush, :bare))
    :sow => player.meddle(:sow(brush, tools.packet.crop))
    :pluck => player.meddle(if is_dragging { :pluck_all(brush) } else { :pluck_nearest(brush) })
    :release => player.meddle(:release(Brush.dab(brush.to, brush.radius)))
    :teach => player.meddle(:teach(:under(brush), tools.habit))
  }
}
