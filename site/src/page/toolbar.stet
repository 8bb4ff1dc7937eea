// The bar of tools at the bottom of the window.
import icons { Icon }
import ./player
import ./tools { Packet, Tool }

live ants_in_jar = player.report?.ants_in_jar else 0

pub view Toolbar() {
  <footer>
    <p class="hint" role="status">{tools.hint}</p>
    if tools.chosen == :sow { <Packets/> }
    if tools.chosen is :pluck | :release and @ants_in_jar > 0 { <Jar/> }
    <div class="panel bar">
      <div role="group" aria-label="Tools">
        for tool in Tool.all {
          <button class="ghost" aria-pressed={tool == tools.chosen} on.click={tools.choose(tool)}>
            <Icon name={tool.icon}/>
            <span>{tool.label}</span>
          </button>
        }
      </div>
    </div>
  </footer>
}

view Packets() {
  <div class="panel bar choices" role="group" aria-label="Seeds">
    for packet in Packet.all {
      <button
        class="ghost"
        aria-pressed={packet == tools.packet}
        on.click={tools.choose_packet(packet)}
      >
        {packet.label}
      </button>
    }
  </div>
}

view Jar() {
  <div class="panel bar choices">
    <span class="count">"{@ants_in_jar.with_noun("ant", "ants")} in the jar"</span>
    <button on.click={player.meddle(:send_home)}>"Send them home"</button>
  </div>
}
