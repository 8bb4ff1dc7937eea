// The cards. A trail's shows how its relay is doing, and what each of its ants will decide. A
// nest's shows what all of its trails bring in.
import icons { Icon }
import ../meadow/comparison { can_compare }
import ../meadow/forecast { Outlook, forecast_seconds }
import ../meadow/map
import ../meadow/meadow { Subject }
import ../meadow/relay { Verdict }
import ../meadow/report { CardReport, Group, NestReport, TrailReport }
import ../rules/ant { Answer, Habit }
import ../rules/pace { Ground }
import ./chart { Chart }
import ./intake_chart { IntakeChart }
import ./lessons { Compare, Headcounts }
import ./player
import ./swatch { Swatch }
import ./tools

table describe(verdict: Verdict) -> Str {
  :settled  => "Settled: each handover happens where it did last time."
  :shifting => "Not settled: the handovers are still moving."
  :absent   => "No relay: no seed has changed hands lately."
  :loners   => "No relay: Loners don't pass seeds."
}

table reason_for(refusal: Answer) -> Str {
  :too_heavy   => "too heavy"
  :too_slow    => "it would be slower"
  :slower_home => "slower on the way home"
  else         => "too little gain"
}

fn habit_and_margin(habit: Habit, margin: Int) -> Text {
  if margin == 0 { "{tools.name_of(habit)}" } else { "{tools.name_of(habit)}, {margin}% margin" }
}

fn plans_of(outlook: Outlook) -> Text {
  var plans = List<Text>()
  if outlook.picks_up > 0 { plans.push("picks up {outlook.picks_up}") }
  if outlook.takes > 0 { plans.push("takes over {outlook.takes}") }
  if not outlook.refusals.is_empty() {
    reasons = Answer.all.filter(answer => outlook.refusals.has(answer)).map(reason_for)
    plans.push("refuses {outlook.refusals.size} ({reasons.join(", or ")})")
  }

  is_idle = outlook.picks_up + outlook.takes == 0
  if is_idle and outlook.samples.last()?.out == 1.0 { plans.push("waits for a lighter seed") }
  if plans.is_empty() { "walks on" } else { plans.join(", ") }
}

pub view Card(report: CardReport) {
  match report {
    :trail(trail) => <TrailCard trail={trail}/>
    :nest(nest) => <NestCard nest={nest}/>
  }
}

view Panel(kind: Str, title: Str, children: view()) {
  <aside class="panel" class.left={player.camera.card_side() == :left} aria-label={kind}>
    <div class="title">
      <h2>{title}</h2>
      <button class="ghost icon small" aria-label="Close" on.click={player.meddle(:stop_watching)}>
        <Icon name={icons.x}/>
      </button>
    </div>
    children()
  </aside>
}

view Reverse(subject: Subject) {
  <button class="small" on.click={player.meddle(:reverse_order(subject))}>"Reverse order"</button>
}

view NestCard(nest: NestReport) {
  <Panel kind="Nest" title={map.clearings[nest.nest].name}>
    <div class="summary">
      <p class="verdict">"{nest.last_minute.with_noun("seed", "seeds")} in the last minute"</p>
      <Reverse subject={:nest(nest.nest)}/>
    </div>
    <IntakeChart readings={nest.readings}/>
    <Headcounts nest={nest.nest} headcounts={nest.headcounts}/>
  </Panel>
}

view TrailCard(trail: TrailReport) {
  nest_name = map.clearings[trail.nest].name

  <Panel kind="Trail" title="{nest_name}, trail {trail.number}">
    <div class="summary">
      <p class="verdict">{describe(trail.verdict)}</p>
      if trail.crew_size >= 2 { <Reverse subject={:trail(trail.on)}/> }
    </div>
    if can_compare(trail.crew_size) { <Compare on={trail.on} progress={trail.comparison}/> }
    if trail.outlooks is some(outlooks) {
      <Forecast outlooks={outlooks} ground={trail.ground}/>
    } else {
      <p>"This trail has {trail.crew_size.with_commas()} ants, which is too many to chart."</p>
      <Groups groups={trail.groups}/>
    }
  </Panel>
}

view Forecast(outlooks: [Outlook], ground: [Ground]) {
  <h3>"The next {forecast_seconds} seconds, if nothing changes"</h3>
  <Chart outlooks={outlooks} ground={ground}/>
  if outlooks.is_empty() { <p>"This trail has no ants."</p> }
  <ul>
    for index, outlook in outlooks key index {
      <li>
        <Swatch caste={outlook.caste}/>
        <span>
          <b>{outlook.caste.name}</b>
          " {habit_and_margin(outlook.habit, outlook.margin)}: {plans_of(outlook)}"
        </span>
      </li>
    }
  </ul>
}

view Groups(groups: [Group]) {
  <ul>
    for index, group in groups key index {
      <li>
        <Swatch caste={group.caste}/>
        <span>
          <b>{group.caste.name}</b>
          " {habit_and_margin(group.habit, group.margin)}: {group.count.with_noun("ant", "ants")}"
        </span>
      </li>
    }
  </ul>
}
