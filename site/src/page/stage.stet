// The canvas, and what the pointer and the keys do on it.
import browser
import shading { Vec2, vec2 }
import extra/gestures
import extra/zoomable/buttons
import ./labels { LabelTouch, Labels }
import ./player
import ./strokes
import ./tools

// ## The pointer

// What the press that's under way is for. Each pointer that lands decides that afresh.
type Press =
  // It moves the view, or with Look may be a tap. This is also the state between presses.
  | viewing
  // A finger landed on this nest's label. It moves the view, or as a tap opens the nest's card.
  | on_label(nest: Size)
  // A finger landed here with a tool. It may be the first of a pinch, so the tool waits.
  | undecided(pixel: Vec2)
  // A tool is being dragged, and has got to this place in the meadow.
  | stroke(reached: Vec2)

var press = Press.viewing
var pointers = gestures.Pointers.new()

// Where the pointer is in the window.
var hover: Vec2? = none

// With a tool in hand, two fingers or another mouse button still move the view.
fn land(event: PointerEvent) {
  @pointers.press(event)
  @press = if tools.chosen == :look or event.button != 0 or @pointers.count() > 1 {
    :viewing
  } else if event.touch {
    :undecided(position(event))
  } else {
    :stroke(strokes.start(position(event)))
  }
}

fn move(event: PointerEvent) {
  pixel = position(event)
  @hover = pixel
  motion = @pointers.move(event) else return
  match @press {
    :viewing | :on_label(_) => player.move_camera(motion)
    :undecided(landed) => @press = :stroke(strokes.extend(strokes.start(landed), pixel))
    :stroke(reached) => @press = :stroke(strokes.extend(reached, pixel))
  }
}

fn lift(event: PointerEvent) {
  ended = replace(edit @press, :viewing)
  is_tap = @pointers.lift(event)
  if not is_tap { return }
  match ended {
    :on_label(nest) => open_card(nest)
    :undecided(_) => strokes.tap(position(event))

    // A mouse has used any other tool already, as it landed.
    :viewing | :stroke(_) => if tools.chosen == :look { strokes.tap(position(event)) }
  }
}

fn cancel(event: PointerEvent) {
  @pointers.cancel(event)
  @press = :viewing
}

fn position(event: PointerEvent) -> Vec2 { vec2(F32(event.x), F32(event.y)) }

// ## The labels

// A mouse or a key gets here by the label's click. A finger gets here from `lift`, since the canvas
// has taken it over, and a browser may then send the label no click. If one comes too, the card is
// open already, and nothing changes.
fn open_card(nest: Size) { player.meddle(:watch_nest(nest)) }

// A finger on a label may be part of a pinch, which can take the label away. So the canvas follows
// it from here on.
fn land_on_label(touch: LabelTouch, canvas: HTMLCanvasElement) {
  canvas.set_pointer_capture(touch.event.id)
  @pointers.press(touch.event)
  @press = :on_label(touch.nest)
}

// ## The keys and the zoom buttons

// Where the keys use a tool, in pixels from the middle of the window.
var aim_offset = Vec2.zero()
live aim = (player.camera.window / 2 + @aim_offset).max(Vec2.zero()).min(player.camera.window)

fn zoom_by(scale: F64) {
  middle = player.camera.zoom_target()
  player.move_camera(gestures.Motion { x: F64(middle.x), y: F64(middle.y), scale })
}

table aim_step(key: Str) -> Vec2? {
  "ArrowLeft"  => vec2(-8, 0)
  "ArrowRight" => vec2(8, 0)
  "ArrowUp"    => vec2(0, -8)
  "ArrowDown"  => vec2(0, 8)
  else         => none
}

// The arrows pan, or with Shift move the aim. Enter or the space bar taps there, and +, - and 0
// zoom.
fn steer(event: KeyEvent) {
  window = player.camera.window
  if event.key is "Enter" | " " {
    // This ends whatever a pointer was doing with the tool.
    @press = :viewing
    strokes.tap(@aim)
  } else if event.shift and aim_step(event.key) is some(step) {
    @aim_offset = @aim + step - window / 2
  } else if gestures.key(event, F64(window.x), F64(window.y)) is some(motion) {
    player.move_camera(motion)
  }
}

// ## What's shown

pub view Stage() {
  var canvas: HTMLCanvasElement? = none

  <canvas
    role="img"
    aria-label="Five ant nests in a meadow. Ants relay seeds along the trails, and rings of husk mark where they hand them over."
    tabindex="0"
    on.mount={
      @canvas = element
      player.show_on(element)
    }
    on.keydown={steer(event)}
    class.looking={tools.chosen == :look}
    on.pointerdown={land(event)}
    on.pointermove={move(event)}
    on.pointerup={lift(event)}
    on.pointercancel={cancel(event)}
    on.pointerleave={@hover = none}
    on.contextmenu.prevent={}
    on.wheel.prevent={player.move_camera(gestures.wheel(event, always_zooms: true))}
  ></canvas>
  if player.report is some(report) and @canvas is some(canvas) {
    <Labels
      last_minute={report.last_minute}
      on.open={open_card(value)}
      on.touch={land_on_label(value, canvas)}
    />
  }
  <Ring kind="aim" at={@aim}/>
  if tools.chosen != :look and @hover is some(at) { <Ring kind="pointer" at={at}/> }
  <div class="zoom">
    <buttons.Buttons
      can_zoom_in={player.camera.zoom < player.camera.closest_zoom()}
      can_zoom_out={player.camera.zoom > 1}
      on.zoom={zoom_by(value)}
    />
  </div>
}

view Ring(kind: Literal, at: Vec2) {
  <div
    class="brush {kind}"
    style.left="{at.x}px"
    style.top="{at.y}px"
    style.width="{strokes.brush_radius * 2}px"
  ></div>
}
