// The parts of a card that say something of each habit, and offer to teach it.
import ../meadow/comparison { Progress, Score, compared_minutes }
import ../meadow/meadow { Subject }
import ../rules/ant { Habit }
import ./player
import ./tools

table signed(percent: Int) -> Text {
  1..  => "+{percent}%"
  else => "{percent}%"
}

pub view Compare(on: Size, progress: Progress?) {
  // A lesson takes the results away, and the focus then stays here.
  <section aria-label="Comparison" tabindex="-1">
    <button class="small" on.click={player.meddle(:compare)}>"Compare habits"</button>
    match progress {
      none => {}
      some(:working(percent)) => <progress
        aria-label="Comparing"
        max="100"
        value={percent}
      ></progress>
      some(:done(scores)) => <Scores on={on} scores={scores}/>
    }
  </section>
}

view Scores(on: Size, scores: [Score]) {
  <p role="status">"Seeds in the {compared_minutes} minutes from when you asked"</p>
  <div class="tiles">
    for score in scores key score.habit {
      <Tile habit={score.habit} subject={:trail(on)} is_best={score.is_best}>
        {score.seeds.with_commas()}
        if score.gain is some(gain) { <small>" ({signed(gain)})"</small> }
      </Tile>
    }
  </div>
}

pub view Headcounts(nest: Size, headcounts: [Size]) {
  <section aria-label="Habits">
    <p>"Its ants by habit. Teach gives that habit to them all."</p>
    <div class="tiles">
      for habit in Habit.all {
        <Tile habit={habit} subject={:nest(nest)}>{headcounts[Int(habit)].with_commas()}</Tile>
      }
    </div>
  </section>
}

view Tile(habit: Habit, subject: Subject, is_best: Bool = false, children: view()) {
  name = tools.name_of(habit)

  <div class="tile" class.best={is_best} role="group" aria-label={name}>
    <span class="name">
      {name} if is_best { <mark>" best"</mark> }
    </span>
    <strong>children()</strong>
    <button
      class="small"
      aria-label="Teach {name}"
      on.click={player.meddle(:teach(:of(subject), habit))}
    >
      "Teach"
    </button>
  </div>
}
