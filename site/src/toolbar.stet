// The row of buttons along the bottom of the page.
import icons { Icon }
import widgets/menus
import ./keys { KeysButton }
import ./session
import ./tools { Pace, Tool }

pub view Toolbar() {
  <footer>
    <p class="hint">{session.tool.hint}</p>
    <div class="toolbar">
      <div role="group" aria-label="Tool">
        for tool in Tool.all {
          <button class="ghost" aria-pressed={session.tool == tool} on.click={session.pick(tool)}>
            <ToolIcon tool={tool}/>
            {tool.label}
          </button>
        }
      </div>
      <div role="group" aria-label="Time">
        for pace in Pace.all {
          <button
            class="ghost icon"
            aria-label={pace.label}
            data-tip={pace.label}
            aria-pressed={session.pace == pace}
            on.click={session.set_pace(pace)}
          >
            <PaceIcon pace={pace}/>
          </button>
        }
        <menus.Menu class="ghost icon" aria-label="Start again" data-tip="Start again">
          view label() { <Icon name={icons.rotate_ccw}/> }
          <menus.MenuItem on.click={session.start_again(:old_gallery)}>
            "Start with an old gallery"
          </menus.MenuItem>
          <menus.MenuItem on.click={session.start_again(:bare)}>
            "Start with solid rock"
          </menus.MenuItem>
        </menus.Menu>
        <KeysButton/>
      </div>
    </div>
  </footer>
}

view ToolIcon(tool: Tool) {
  match tool {
    :crack => <Icon name={icons.pickaxe}/>
    :clay => <Icon name={icons.layers}/>
    :eraser => <Icon name={icons.eraser}/>
    :rain => <Icon name={icons.cloud_rain}/>
    :lamp => <Icon name={icons.lightbulb}/>
    :look => <Icon name={icons.hand}/>
  }
}

view PaceIcon(pace: Pace) {
  match pace {
    :paused => <Icon name={icons.pause}/>
    :steady => <Icon name={icons.play}/>
    :fast => <Icon name={icons.fast_forward}/>
  }
}
