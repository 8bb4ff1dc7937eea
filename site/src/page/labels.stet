// Each nest's name, and the seeds that it received in the last minute.
import extra/gestures
import ../meadow/map
import ./label_places { label_places, label_size }
import ./player
import ./tools

live places = label_places(player.camera)

// Zooming can bring a label under the pointer, and that mustn't stop it.
fn zoom(event: PointerEvent) {
  motion = gestures.wheel(event, always_zooms: true)
  player.move_camera(gestures.Motion { ..motion, x: event.client_x, y: event.client_y })
}

// A finger has landed on this nest's label. The event's `x` and `y` are from the window's corner.
pub data LabelTouch { nest: Size, event: PointerEvent }

fn touch_of(nest: Size, event: PointerEvent) -> LabelTouch {
  LabelTouch { nest, event: PointerEvent { ..event, x: event.client_x, y: event.client_y } }
}

// With any tool but Look, the pointer goes straight through them. `on.open` hears of a click, and
// `on.touch` of a finger as it lands. stage.stet says why it takes both.
pub view Labels(last_minute: [Int], on.open: Size, on.touch: LabelTouch) {
  for nest, seeds in last_minute key nest {
    place = @places[nest] else continue
    name = map.clearings[nest].name
    <button
      class="plain nest-label"
      disabled={tools.chosen != :look}
      aria-label="{name}, {seeds.with_noun("seed", "seeds")} in the last minute"
      style.left="{place.from.x}px"
      style.top="{place.from.y}px"
      style.width="{label_size.x}px"
      style.height="{label_size.y}px"
      on.click={on.open(nest)}
      on.pointerdown={if event.touch { on.touch(touch_of(nest, event)) }}
      on.wheel.prevent={zoom(event)}
    >
      <span>{name}</span>
      <span><b>{seeds.with_commas()}</b>" seeds/min"</span>
    </button>
  }
}
