// The canvas, and what the pointer and the keys do on it.
import browser
import extra/gestures
import extra/zoomable/buttons
import ../draw/camera { closest_zoom }
import ./player

var pointers = gestures.Pointers.new()

fn zoom_by(scale: F64) {
  middle = player.camera.window / 2
  player.move_camera(gestures.Motion { x: F64(middle.x), y: F64(middle.y), scale })
}

// The arrows pan, and +, - and 0 zoom.
pub fn steer(event: KeyEvent) {
  window = player.camera.window
  player.move_camera(gestures.key(event, F64(window.x), F64(window.y)) else return)
}

pub view Stage() {
  <canvas
    role="img"
    aria-label="Five ant nests in a meadow. Ants relay seeds along the trails, and rings of husk mark where they hand them over."
    tabindex="0"
    on.mount={player.show_on(element)}
    on.keydown={steer(event)}
    on.pointerdown={@pointers.press(event)}
    on.pointermove={if @pointers.move(event) is some(motion) { player.move_camera(motion) }}
    on.pointerup={@pointers.lift(event)}
    on.pointercancel={@pointers.cancel(event)}
    on.wheel.prevent={player.move_camera(gestures.wheel(event, always_zooms: true))}
  ></canvas>
  <buttons.Buttons
    can_zoom_in={player.camera.zoom < closest_zoom}
    can_zoom_out={player.camera.zoom > 1}
    on.zoom={zoom_by(value)}
  />
}
