// The bar along the bottom of the window.
import icons { Icon }
import ../game
import ../hand { Tool }

pub view Toolbar() {
  <footer class="toolbar">
    <div class="panel row" role="group" aria-label="Tools">
      for tool in Tool.all {
        <button
          class="ghost"
          aria-pressed={game.hand.tool == tool}
          data-tip={tool.tip}
          on.click={game.pick_up(tool)}
        >
          <ToolIcon tool={tool}/>
          {tool.label}
        </button>
      }
    </div>
  </footer>
}

view ToolIcon(tool: Tool) {
  match tool {
    :tend => <Icon name={icons.pointer}/>
    :rake => <Icon name={icons.brush_cleaning}/>
    :wall => <Icon name={icons.brick_wall}/>
    :gate => <Icon name={icons.fence}/>
    :dig => <Icon name={icons.shovel}/>
  }
}
