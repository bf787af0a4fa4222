// The keyboard's shortcuts, and the sheet that lists them.
import icons { Icon }
import widgets/menus
import widgets/shortcuts { Command }
import ./crosshair
import ./deeds { Means }
import ./session
import ./tools { Pace, Tool }

table Way | letter: Str | x: Int | y: Int {
  up      | "w"         | 0      | -1
  left    | "a"         | -1     | 0
  down    | "s"         | 0      | 1
  right   | "d"         | 1      | 0
}

type Shortcut =
  | pick(Tool)
  | aim(Way)
  | drag(Way)
  | tap
  | toggle(Pace)
  | move_water(rows: Int)
  | toggle_woods
  | skip(years: Int)
  | go_home
  | undo
  | zoom_in
  | zoom_out

const commands: List<Command<Shortcut>> = Tool.all.map(tool => Command {
  id: Shortcut.pick(tool),
  label: tool.label,
  keys: tool.keys,
})
  + Way.all.map(way => Command { id: Shortcut.aim(way), label: "Aim {way.name}", keys: way.letter })
  + Way.all.map(way => Command {
    id: Shortcut.drag(way),
    label: "Drag the tool {way.name}",
    keys: "shift+{way.letter}",
  })
  + [
    Command { id: Shortcut.tap, label: "Use the tool here", keys: "e" },
    Command { id: Shortcut.move_water(4), label: "Lower the water", keys: "down" },
    Command { id: Shortcut.move_water(-4), label: "Raise the water", keys: "up" },
    Command { id: Shortcut.toggle_woods, label: "Fell or plant the woods", keys: "t" },
    Command { id: Shortcut.toggle(:paused), label: "Pause or play", keys: "p" },
    Command { id: Shortcut.toggle(:fast), label: "Fast or steady", keys: "f" },
    Command { id: Shortcut.skip(-1000), label: "Back 1,000 years", keys: "left" },
    Command { id: Shortcut.skip(1000), label: "On 1,000 years", keys: "right" },
    Command { id: Shortcut.go_home, label: "Go to year 0", keys: "home" },
    Command { id: Shortcut.undo, label: "Undo", keys: "mod+z" },
    Command { id: Shortcut.zoom_in, label: "Look closer", keys: "plus" },
    Command { id: Shortcut.zoom_out, label: "Stand back", keys: "-" },
  ]

var listener = shortcuts.Listener()

fn shortcut_for(edit heard: shortcuts.Listener, key: KeyEvent) -> Shortcut? {
  // Many keyboards need Shift for a plus, which the listener would take for another shortcut.
  heard.press(KeyEvent { ..key, shift: key.shift and key.key != "+" }, commands)
}

pub fn press(key: KeyEvent) {
  shortcut = shortcut_for(edit @listener, key) else return
  means = Means.key(key.time_stamp)
  match shortcut {
    :pick(tool) => session.pick(tool)
    :aim(way) => crosshair.move(way.x, way.y, is_dragging: false, means: means)
    :drag(way) => crosshair.move(way.x, way.y, is_dragging: true, means: means)
    :tap => if not key.repeat { crosshair.tap(means) }
    :toggle(pace) => session.set_pace(if session.pace == pace { :steady } else { pace })
    :move_water(rows) => session.set_water_level(session.water_level + rows, means)
    :toggle_woods => if not key.repeat { session.toggle_woods() }
    :skip(years) => session.skip(years)
    :go_home => session.go_to(0)
    :undo => session.undo()
    :zoom_in => session.zoom_by(2.0)
    :zoom_out => session.zoom_by(0.5)
  }
}

pub view KeysButton() {
  <menus.Popover
    class="ghost icon wide-only"
    aria-label="Keys"
    data-tip="Keys"
    popup_label="Keyboard shortcuts"
  >
    view label() { <Icon name={icons.keyboard}/> }
    <shortcuts.Sheet commands={commands}/>
  </menus.Popover>
}
