// Keeps the meadow running, and draws it on each frame.
import browser
import gpu
import graphics
import shading { vec2 }
import extra/gestures
import ../draw/camera { Camera }
import ../draw/dodging { OpenCard }
import ../draw/scene { Scene }
import ../meadow/ladybird { Ladybird }
import ../meadow/map
import ../meadow/meadow { Meadow, Meddling }
import ../meadow/report { CardReport, Report }
import ../rules/pace { ticks_per_second }

// The ants have been at work for this long when the page opens.
pub const head_start_seconds = 60

// Figures that changed on every frame couldn't be read.
const report_gap_ms = 200.0

pub var has_gpu: Bool? = none
var is_gpu_new = false
var screen: HTMLCanvasElement? = none

pub var camera = Camera()
pub var is_hurrying = false
pub var is_paused = Window.matches_media("(prefers-reduced-motion: reduce)")

pub var report: Report? = none

// What the viewer has done since the last frame.
var pending: List<Meddling> = []

pub fn meddle(meddling: Meddling) { @pending.push(meddling) }

pub fn toggle_pause() { @is_paused = not @is_paused }
pub fn toggle_hurry() { (@is_hurrying, @is_paused) = (not @is_hurrying, false) }

live speed = if @is_paused { 0.0 } else if @is_hurrying { 5.0 } else { 1.0 }

pub fn show_on(canvas: HTMLCanvasElement) { @screen = canvas }

pub fn move_camera(motion: gestures.Motion) { @camera.follow(motion) }

pub fn opening_meadow() -> Meadow {
  var meadow = Meadow(1)
  meadow.run_for(head_start_seconds)
  meadow.ladybird = Ladybird()
  meadow
}

// A browser may take its GPU away, as after a long sleep, and then have none for a while.
task find_gpu {
  loop {
    @has_gpu = await gpu.start()
    if @has_gpu == true {
      @is_gpu_new = true
      await gpu.lost()
      @has_gpu = none
    }

    await sleep(2s)
  }
}

// The meadow outlives the GPU, so losing that loses none of the viewer's work.
task play {
  run while @screen is some(canvas)

  var meadow = opening_meadow(), scene: Scene? = none
  var last_frame = await Window.next_frame(), ticks_due = 0.25, next_report = 0.0
  loop {
    now = await Window.next_frame()

    // A hidden tab gets no frames, so the gap is limited.
    seconds = min(now - last_frame, 100.0) / 1000.0
    last_frame = now
    if @has_gpu != true { continue }

    var has_changed = not @pending.is_empty()
    for meddling in replace(edit @pending, []) { meadow.meddle(meddling) }
    ticks_due += seconds * @speed * ticks_per_second
    while ticks_due >= 1.0 {
      meadow.step()
      ticks_due -= 1.0

      // The nests' labels change at each whole second, even in a hurry.
      if meadow.tick % ticks_per_second == 0 { has_changed = true }
    }

    meadow.go_on_comparing()
    if has_changed or now >= next_report {
      latest = Report.of(meadow)
      @camera.card = latest.card.map(card_of)
      @report = latest
      next_report = now + report_gap_ms
    }

    fit_to_window(canvas)
    if replace(edit @is_gpu_new, false) { scene = Scene(meadow, @camera) }
    if edit scene is some(ready) { ready.draw(canvas, meadow, @camera) }
  }
}

fn card_of(card: CardReport) -> OpenCard {
  match card {
    :trail(trail) => OpenCard { nest: trail.nest, about: trail.at }
    :nest(shown) => OpenCard { nest: shown.nest, about: map.clearings[shown.nest].center }
  }
}

fn fit_to_window(canvas: HTMLCanvasElement) {
  graphics.resize_to_display(canvas)
  (width, height) = Window.size()
  @camera.window = vec2(F32(max(width, 1)), F32(max(height, 1)))
}
