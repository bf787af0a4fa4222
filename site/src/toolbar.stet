// The row of buttons along the bottom of the page.
import icons { Icon }
import widgets/menus
import ./hand
import ./keys { KeysButton }
import ./session
import ./tools { Pace, Tool }

pub view Toolbar() {
  <footer>
    <p class="hint">{session.tool.hint}</p>
    <div class="toolbar">
      <div role="group" aria-label="Tool">
        for tool in Tool.all {
          <button class="ghost" aria-pressed={session.tool == tool} on.click={session.pick(tool)}>
            <ToolIcon tool={tool}/>
            {tool.label}
          </button>
        }
      </div>
      <div><WoodsButton/></div>
      <div role="group" aria-label="Time">
        for pace in Pace.all {
          <button
            class="ghost icon"
            aria-label={pace.label}
            data-tip={pace.label}
            aria-pressed={session.pace == pace}
            on.click={session.set_pace(pace)}
          >
            <PaceIcon pace={pace}/>
          </button>
        }
        <menus.Menu class="ghost icon" aria-label="Start again" data-tip="Start again">
          view label() { <Icon name={icons.rotate_ccw}/> }
          <menus.MenuItem on.click={session.start_again(:old_gallery)}>
            "Start with an old gallery"
          </menus.MenuItem>
          <menus.MenuItem on.click={session.start_again(:bare)}>
            "Start with solid rock"
          </menus.MenuItem>
        </menus.Menu>
        <KeysButton/>
      </div>
    </div>
  </footer>
}

view WoodsButton() {
  live are_standing = session.woods == :standing

  // A browser sends no click for a second finger, and her first may be holding a cloud.
  <button
    class="ghost woods"
    on.click={session.toggle_woods()}
    on.pointerdown={if event.touch and hand.is_finger_on_hill() { session.toggle_woods() }}
  >
    <Icon name={if @are_standing { icons.axe } else { icons.sprout }}/>
    if @are_standing { "Fell the woods" } else { "Plant the woods" }
  </button>
}

view ToolIcon(tool: Tool) {
  match tool {
    :crack => <Icon name={icons.pickaxe}/>
    :clay => <Icon name={icons.layers}/>
    :eraser => <Icon name={icons.eraser}/>
    :rain => <Icon name={icons.cloud_rain}/>
    :lamp => <Icon name={icons.lightbulb}/>
    :look => <Icon name={icons.hand}/>
  }
}

view PaceIcon(pace: Pace) {
  match pace {
    :paused => <Icon name={icons.pause}/>
    :steady => <Icon name={icons.play}/>
    :fast => <Icon name={icons.fast_forward}/>
  }
}
