// The keyboard's shortcuts, and the sheet that lists them.
import icons { Icon }
import widgets/floating
import widgets/shortcuts { Command }
import ./crosshair
import ./deeds { Means }
import ./session
import ./tools { Pace, Tool }

table Way | letter: Str | x: Int | y: Int {
  up      | "w"         | 0      | -1
  left    | "a"         | -1     | 0
  down    | "s"         | 0      | 1
  right   | "d"         | 1      | 0
}

type Shortcut =
  | pick(Tool)
  | aim(Way)
  | drag(Way)
  | tap
  | toggle(Pace)
  | move_water(rows: Int)
  | toggle_woods
  | skip(years: Int)
  | go_home
  | undo
  | zoom_in
  | zoom_out

const commands: List<Command<Shortcut>> = Tool.all.map(tool => Command {
  id: Shortcut.pick(tool),
  label: tool.label,
  keys: tool.keys,
})
  + Way.all.map(way => Command { id: Shortcut.aim(way), label: "Aim {way.name}", keys: way.letter })
  + Way.all.map(way => Command {
    id: Shortcut.drag(way),
    label: "Drag the tool {way.name}",
    keys: "shift+{way.letter}",
  })
  + [
    Command { id: Shortcut.tap, label: "Use the tool here", keys: "e" },
    Command { id: Shortcut.move_water(4), label: "Lower the water", keys: "down" },
    Command { id: Shortcut.move_water(-4), label: "Raise the water", keys: "up" },
    Command { id: Shortcut.toggle_woods, label: "Fell or plant the woods", keys: "t" },
    Command { id: Shortcut.toggle(:paused), label: "Pause or play", keys: "p" },
    Command { id: Shortcut.toggle(:fast), label: "Fast or steady", keys: "f" },
    Command { id: Shortcut.skip(-1000), label: "Back 1,000 years", keys: "left" },
    Command { id: Shortcut.skip(1000), label: "On 1,000 years", keys: "right" },
    Command { id: Shortcut.go_home, label: "Go to year 0", keys: "home" },
    Command { id: Shortcut.undo, label: "Undo", keys: "mod+z" },
    Command { id: Shortcut.zoom_in, label: "Look closer", keys: "plus" },
    Command { id: Shortcut.zoom_out, label: "Stand back", keys: "-" },
  ]

var listener = shortcuts.Listener()
var is_list_open = false

fn shortcut_for(edit heard: shortcuts.Listener, key: KeyEvent) -> Shortcut? {
  // Many keyboards need Shift for a plus, which the listener would take for another shortcut.
  heard.press(KeyEvent { ..key, shift: key.shift and key.key != "+" }, commands)
}

pub fn press(key: KeyEvent) {
  if @is_list_open {
    // The list has the focus, so the browser scrolls it.
    if key.key is "ArrowUp" | "ArrowDown" { return }
    if key.key is "Escape" | "Tab" {
      key.prevent_default()
      return close_list()
    }
  }

  shortcut = shortcut_for(edit @listener, key) else return
  means = Means.key(key.time_stamp)
  match shortcut {
    :pick(tool) => session.pick(tool)
    :aim(way) => crosshair.move(way.x, way.y, is_dragging: false, means: means)
    :drag(way) => crosshair.move(way.x, way.y, is_dragging: true, means: means)
    :tap => if not key.repeat { crosshair.tap(means) }
    :toggle(pace) => session.set_pace(if session.pace == pace { :steady } else { pace })
    :move_water(rows) => session.set_water_level(session.water_level + rows, means)
    :toggle_woods => if not key.repeat { session.toggle_woods() }
    :skip(years) => session.skip(years)
    :go_home => session.go_to(0)
    :undo => session.undo()
    :zoom_in => session.zoom_by(2.0)
    :zoom_out => session.zoom_by(0.5)
  }
}

fn close_list() {
  @is_list_open = false
  Window.focus("keys")
}

// A `menus.Popover` would pass on the press that closes it, to the hill or to another button.
pub view KeysButton() {
  <button
    id="keys"
    class="ghost icon wide-only"
    aria-label="Keys"
    data-tip="Keys"
    aria-haspopup="dialog"
    aria-expanded={@is_list_open}
    on.click={if @is_list_open { close_list() } else { @is_list_open = true }}
  >
    <Icon name={icons.keyboard}/>
  </button>
  if @is_list_open {
    <floating.Panel
      id="keys-panel"
      anchor={:element("#keys")}
      blocks_page={true}
      on.placed={Window.focus("key-list")}
      on.dismiss={close_list()}
    >
      <div id="key-list" role="dialog" aria-label="Keyboard shortcuts" tabindex="-1">
        <shortcuts.Sheet commands={commands}/>
      </div>
    </floating.Panel>
  }
}
