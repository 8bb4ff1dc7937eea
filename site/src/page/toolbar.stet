// The bar of tools at the bottom of the window.
import icons { Icon }
import ../rules/ant { Habit }
import ./commands
import ./player
import ./tools { Packet, Tool }

live ants_in_jar = player.report?.ants_in_jar else 0

pub view Toolbar() {
  <footer>
    <p class="hint" role="status">{tools.hint}</p>
    if tools.chosen == :sow { <Packets/> }
    if tools.chosen == :teach { <Habits/> }
    if tools.chosen is :pluck | :release and @ants_in_jar > 0 { <Jar/> }
    <div class="panel bar tools">
      <div role="group" aria-label="Tools">
        for tool in Tool.all {
          <Button
            icon={tool.icon}
            label={tool.label}
            aria-pressed={tool == tools.chosen}
            on.click={commands.run(:choose(tool))}
          />
        }
      </div>
      <div role="group" aria-label="The whole meadow">
        <Button
          icon={icons.footprints}
          label="Stamp"
          data-tip="Scatter every ant, and watch the order come back"
          on.click={commands.run(:stamp)}
        />
        <Button
          icon={icons.pause}
          label="Pause"
          aria-pressed={player.is_paused}
          on.click={commands.run(:pause)}
        />
        <Button
          icon={icons.fast_forward}
          label="Hurry"
          data-tip="Five times as fast"
          aria-pressed={player.is_hurrying}
          on.click={commands.run(:hurry)}
        />
      </div>
    </div>
  </footer>
}

view Button(icon: icons.Drawing, label: Str, ...button) {
  <button class="ghost" ...><Icon name={icon}/><span>{label}</span></button>
}

view Packets() {
  <div class="panel bar choices" role="group" aria-label="Seeds">
    for packet in Packet.all {
      <button
        class="ghost"
        aria-pressed={packet == tools.packet}
        on.click={tools.choose_packet(packet)}
      >
        {packet.label}
      </button>
    }
  </div>
}

view Habits() {
  <div class="panel bar choices" role="group" aria-label="Habits">
    for habit in Habit.all {
      <button
        class="ghost"
        aria-pressed={habit == tools.habit}
        on.click={tools.choose_habit(habit)}
      >
        {tools.name_of(habit)}
      </button>
    }
  </div>
}

view Jar() {
  <div class="panel bar choices">
    <span class="count">"{@ants_in_jar.with_noun("ant", "ants")} in the jar"</span>
    <button on.click={player.meddle(:send_home)}>"Send them home"</button>
  </div>
}
