// The page: a canvas that fills the window, with the controls floating over it.
import ./page/masthead { Masthead }
import ./page/player
import ./page/stage { Stage }
import ./page/toolbar { Toolbar }

view Page() {
  <main class="dark">
    <Stage/>
    <Masthead/>
    <Toolbar/>
    if player.has_gpu == false {
      <p role="alert">"This page needs a browser that has WebGPU."</p>
    }
  </main>
}
