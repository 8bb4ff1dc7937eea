// The dialog that says what the viewer is looking at.
import widgets/dialog { Dialog }
import widgets/shortcuts
import ../rules/pace { Caste }
import ./commands
import ./swatch { Swatch }

pub view Guide(on.close) {
  <Dialog aria-label="How it works" on.close={on.close()}>
    <article class="stack">
      // With the focus at the end, a short window would open it scrolled to there.
      <h2 tabindex="-1" autofocus>"How it works"</h2>
      <p>
        "Each trail has its own crew. An ant carries a seed toward the nest until it meets an "
        "empty-handed nestmate, and then turns back for another. The nestmate accepts only if it "
        "can lift the seed and carry it at least as fast, and a few hold out for a clear gain."
      </p>
      <p>"A pinch of husk falls at each handover, in the color of the ant that took the seed."</p>
      <ul aria-label="Sizes of ant">
        for caste in Caste.all { <li><Swatch caste={caste}/>{caste.name}</li> }
      </ul>
      <p>
        "Nobody plans it, but the slow ants end up by the plants and the fast ones by the nest. In "
        "that order the handovers close in on fixed places, and the husks form sharp rings. The "
        "ants of the top right nest are all one size, so they have no such order, and no rings."
      </p>
      <p>
        "To put one relay the wrong way round, tap its trail with Look and choose Reverse order. The "
        "ants swap places, nearest with farthest, and each seed stays for the ant that arrives, if it "
        "can lift it. On a nest's card, the same button reverses each of the nest's trails."
      </p>
      <h3>"Habits"</h3>
      <p>
        "All ants start as "
        <b>"Helpers"</b>
        ", which judge only the ground where the two stand. A "
        <b>"Loner"</b>
        " neither takes a nestmate's seed nor hands over its own. A "
        <b>"Planner"</b>
        " accepts only where a Helper would, and only if it needs no longer than the carrier to get "
        "the seed all the way home. Close up, a Loner has a white dot on its back, and a Planner has "
        "a white arrowhead on its head."
      </p>
      <p>
        "Teach gives a habit to the crew of each trail that you brush, and an ant keeps it wherever it "
        "goes. To see which habit pays, tap a trail with Look and choose Compare habits. Each nest's "
        "label has the seeds that it received in the last minute, and opens a chart of them."
      </p>
      <details>
        <summary>"Keys"</summary>
        <shortcuts.Sheet commands={commands.all}/>
        <p>
          "When the meadow has the focus, the arrows move around it, and +, - and 0 zoom. Enter uses "
          "your tool in the dashed ring, which Shift and the arrows move."
        </p>
      </details>
      <button class="primary" on.click={on.close()}>"Back to the meadow"</button>
    </article>
  </Dialog>
}
