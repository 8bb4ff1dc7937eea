// Sees that a touch presses only a button that was under it when it landed. A browser aims a tap's
// click after the finger has lifted, at whatever the page has drawn there by then.
import browser

data Landing { time: F64, button: Element? }

// Those that have had no click. On a busy page, a finger can land before the last one's click
// comes.
var landings: List<Landing> = []

// These listen on an event's way down, so that they come before every button's own handler.
pub fn guard(page: HTMLElement) {
  page.on_pointerdown(event => @landings.push(landing_of(event)), capture: true)
  page.on_click(event => check(event), capture: true)
}

fn landing_of(event: browser.PointerEvent) -> Landing {
  Landing { time: event.time_stamp, button: event.target_element?.closest("button, summary") }
}

fn check(click: browser.PointerEvent) {
  is_from_keys = click.detail == 0
  if is_from_keys { return }
  aimed = landing_of(click)
  landed = copy @landings.last_where(each => each.time <= aimed.time) else return
  @landings.retain(each => each.time > aimed.time)
  if aimed.button != landed.button {
    click.prevent_default()
    click.stop_propagation()
  }
}
