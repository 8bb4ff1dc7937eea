// The bar of tools at the bottom of the window.
import icons { Icon }
import ./tools { Tool }

pub view Toolbar() {
  <footer>
    <p class="hint" role="status">{tools.chosen.hint}</p>
    <div class="panel bar">
      <div role="group" aria-label="Tools">
        for tool in Tool.all {
          <button class="ghost" aria-pressed={tool == tools.chosen} on.click={tools.choose(tool)}>
            <Icon name={tool.icon}/>
            <span>{tool.label}</span>
          </button>
        }
      </div>
    </div>
  </footer>
}
