// The page: a canvas that fills the window, with the controls floating over it.
import browser
import ./page/player

view Page() {
  <main>
    <canvas
      role="img"
      aria-label="Five ant nests in a meadow. Ants relay seeds along the trails, and rings of husk mark where they hand them over."
      on.mount={player.show_on(element)}
    ></canvas>
    if player.has_gpu == false {
      <p role="alert">"This page needs a browser that has WebGPU."</p>
    }
  </main>
}
