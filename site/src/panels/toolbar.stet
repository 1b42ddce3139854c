// The bar along the bottom of the window.
import icons { Icon }
import ../game
import ../hand { Tool }
import ../keeper
import ../world { Pace }

pub view Toolbar(on.ledger, on.help) {
  <footer class="toolbar">
    <div class="panel row" role="group" aria-label="Tools">
      for tool in Tool.all {
        <button
          class="ghost"
          aria-pressed={game.hand.tool == tool}
          data-tip={tool.tooltip}
          on.click={game.pick_up(tool)}
        >
          <ToolIcon tool={tool}/>
          {tool.label}
        </button>
      }
    </div>
    <div class="panel row" role="group" aria-label="Time">
      for pace in Pace.all {
        <button
          class="ghost icon"
          aria-label={pace.label}
          aria-pressed={game.pace == pace}
          data-tip={pace.label}
          on.click={game.set_pace(pace)}
        >
          <PaceIcon pace={pace}/>
        </button>
      }
    </div>
    <div class="panel row">
      <label class="crew" data-tip="The salters work the gates and rake for you">
        <input
          type="checkbox"
          role="switch"
          checked={game.world.crew.is_working}
          on.change={game.set_crew_working(checked)}
        />
        "Crew"
      </label>
      <button class="ghost icon" aria-label="Ledger" data-tip="Ledger" on.click={on.ledger()}>
        <Icon name={icons.scale}/>
      </button>
      <button
        class="ghost icon"
        aria-label="Start again"
        data-tip="Start again"
        on.click={keeper.ask_to_start_again()}
      >
        <Icon name={icons.rotate_ccw}/>
      </button>
      <button
        class="ghost icon"
        aria-label="How to play"
        data-tip="How to play"
        on.click={on.help()}
      >
        <Icon name={icons.circle_question_mark}/>
      </button>
    </div>
  </footer>
}

view ToolIcon(tool: Tool) {
  match tool {
    :tend => <Icon name={icons.pointer}/>
    :rake => <Icon name={icons.brush_cleaning}/>
    :wall => <Icon name={icons.brick_wall}/>
    :gate => <Icon name={icons.fence}/>
    :dig => <Icon name={icons.shovel}/>
  }
}

view PaceIcon(pace: Pace) {
  match pace {
    :paused => <Icon name={icons.pause}/>
    :steady => <Icon name={icons.play}/>
    :quick => <Icon name={icons.fast_forward}/>
  }
}
