// The page: a canvas that fills the window, with the controls floating over it.
import browser
import widgets/tooltips { Tooltips }
import ./page/cards { Card }
import ./page/commands
import ./page/masthead { Masthead }
import ./page/player
import ./page/presses
import ./page/stage { Stage }
import ./page/toolbar { Toolbar }

view Page() {
  <main class="dark" on.mount={presses.guard(element)} on.keydown={commands.press(event)}>
    <Stage/>
    <Masthead/>
    if player.report?.card is some(card) { <Card report={card}/> }
    <Toolbar/>
    <Tooltips/>
    if player.has_gpu == false {
      <p role="alert">"This page needs a browser that has WebGPU."</p>
    }
  </main>
}
