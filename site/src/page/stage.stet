// The canvas, and what the pointer and the keys do on it.
import browser
import shading { Vec2, vec2 }
import extra/gestures
import extra/zoomable/buttons
import ../meadow/brush { Brush }
import ./labels { Labels }
import ./player
import ./tools

// In CSS pixels, so that zooming in gives finer work.
live brush_radius: F32 = if tools.chosen is :pluck | :release | :teach { 16 } else { 32 }

var pointers = gestures.Pointers.new()

// Where the pointer is in the window, and where in the meadow a tool was last used by this press.
var hover: Vec2? = none
var last_used: Vec2? = none

// Where a finger landed. It may be the first of a pinch, so its tool waits for it to move or lift.
var undecided: Vec2? = none

// The nest whose label this press began on.
var pressed_label: Size? = none

// Where the keys use a tool, in pixels from the middle of the window.
var aim_offset = Vec2.zero()
live aim = (player.camera.window / 2 + @aim_offset).max(Vec2.zero()).min(player.camera.window)

// With a tool in hand, two fingers or another mouse button still move the camera.
fn press(event: PointerEvent) {
  @pointers.press(event)
  end_stroke()
  if tools.chosen == :look or event.button != 0 or @pointers.count() > 1 { return }
  if event.touch { @undecided = position(event) } else { use_tool(position(event)) }
}

// A finger on a label may be part of a pinch, which can take the label away. So the canvas follows
// it.
fn press_label(nest: Size, event: PointerEvent) {
  canvas = player.screen else return
  canvas.set_pointer_capture(event.id)
  press(PointerEvent { ..event, x: event.client_x, y: event.client_y })
  @pressed_label = nest
}

fn move(event: PointerEvent) {
  @hover = position(event)
  motion = @pointers.move(event) else return
  if @undecided.take() is some(landed) { use_tool(landed) }
  if @last_used is none { player.move_camera(motion) } else { use_tool(position(event)) }
}

fn lift(event: PointerEvent) {
  is_tap = @pointers.lift(event)
  if is_tap and @pressed_label is some(nest) {
    player.meddle(:watch_nest(nest))
  } else if is_tap and (tools.chosen == :look or @undecided is not none) {
    tap(position(event))
  }

  end_stroke()
}

fn cancel(event: PointerEvent) {
  @pointers.cancel(event)
  end_stroke()
}

fn end_stroke() {
  (@undecided, @last_used, @pressed_label) = (none, none, none)
}

fn position(event: PointerEvent) -> Vec2 { vec2(F32(event.x), F32(event.y)) }

// The stroke since the tool was last used, or else a dab.
fn brush_at(pixel: Vec2) -> Brush {
  to = player.camera.to_meadow(pixel)
  Brush { from: @last_used else to, to, radius: @brush_radius / player.camera.scale() }
}

fn tap(pixel: Vec2) {
  end_stroke()
  if tools.chosen == :look { player.meddle(:watch(brush_at(pixel))) } else { use_tool(pixel) }
  end_stroke()
}

fn use_tool(pixel: Vec2) {
  brush = brush_at(pixel)
  is_dragging = @last_used is not none

  // A drag sets ants down a little way apart, and not in a heap.
  if tools.chosen == :release and is_dragging and (brush.to - brush.from).length() < brush.radius {
    return
  }

  @last_used = brush.to
  match tools.chosen {
    :look => {}
    :gravel => player.meddle(:cover(brush, :gravel))
    :straw => player.meddle(:cover(brush, :straw))
    :sweep => player.meddle(:cover(brush, :bare))
    :sow => player.meddle(:sow(brush, tools.packet.crop))
    :pluck => player.meddle(if is_dragging { :pluck_all(brush) } else { :pluck_nearest(brush) })
    :release => player.meddle(:release(Brush.dab(brush.to, brush.radius)))
    :teach => player.meddle(:teach(:under(brush), tools.habit))
  }
}

fn zoom_by(scale: F64) {
  middle = player.camera.zoom_target()
  player.move_camera(gestures.Motion { x: F64(middle.x), y: F64(middle.y), scale })
}

table aim_step(key: Str) -> Vec2? {
  "ArrowLeft"  => vec2(-8, 0)
  "ArrowRight" => vec2(8, 0)
  "ArrowUp"    => vec2(0, -8)
  "ArrowDown"  => vec2(0, 8)
  else         => none
}

// The arrows pan, or with Shift move the aim. Enter or the space bar taps there, and +, - and 0
// zoom.
fn steer(event: KeyEvent) {
  window = player.camera.window
  if event.key is "Enter" | " " {
    tap(@aim)
  } else if event.shift and aim_step(event.key) is some(step) {
    @aim_offset = @aim + step - window / 2
  } else if gestures.key(event, F64(window.x), F64(window.y)) is some(motion) {
    player.move_camera(motion)
  }
}

pub view Stage() {
  <canvas
    role="img"
    aria-label="Five ant nests in a meadow. Ants relay seeds along the trails, and rings of husk mark where they hand them over."
    tabindex="0"
    on.mount={player.show_on(element)}
    on.keydown={steer(event)}
    class.looking={tools.chosen == :look}
    on.pointerdown={press(event)}
    on.pointermove={move(event)}
    on.pointerup={lift(event)}
    on.pointercancel={cancel(event)}
    on.pointerleave={@hover = none}
    on.contextmenu.prevent={}
    on.wheel.prevent={player.move_camera(gestures.wheel(event, always_zooms: true))}
  ></canvas>
  if player.report is some(report) {
    <Labels last_minute={report.last_minute} on.touch={press_label(value.0, value.1)}/>
  }
  <Ring kind="aim" at={@aim}/>
  if tools.chosen != :look and @hover is some(at) { <Ring kind="pointer" at={at}/> }
  <div class="zoom">
    <buttons.Buttons
      can_zoom_in={player.camera.zoom < player.camera.closest_zoom()}
      can_zoom_out={player.camera.zoom > 1}
      on.zoom={zoom_by(value)}
    />
  </div>
}

view Ring(kind: Literal, at: Vec2) {
  <div
    class="brush {kind}"
    style.left="{at.x}px"
    style.top="{at.y}px"
    style.width="{@brush_radius * 2}px"
  ></div>
}
