// The title, the running count of seeds and the way to the guide.
import ./guide { Guide }
import ./player

pub view Masthead() {
  var shows_guide = false

  <header>
    <h1>"Pass the Seed Along"</h1>
    if player.report is some(report) {
      <dl class="panel" aria-label="Seeds and trails">
        <Figure label="harvested" value={report.ledger.harvested.with_commas()}/>
        <Figure label="carried" value={report.ledger.carried.with_commas()}/>
        <Figure label="on the ground" value={report.ledger.on_ground.with_commas()}/>
        <Figure label="delivered" value={report.ledger.delivered.with_commas()}/>
        <Figure label="relays settled" value="{report.settled} of {report.trail_count}"/>
      </dl>
    }
    <p class="panel">
      <span>"Each ring of husk is where seeds change hands. "</span>
      <button class="link" on.click={@shows_guide = true}>"How it works"</button>
    </p>
  </header>
  if @shows_guide { <Guide on.close={@shows_guide = false}/> }
}

view Figure(label: Str, value: Str) {
  <div><dt>{label}</dt><dd>{value}</dd></div>
}
