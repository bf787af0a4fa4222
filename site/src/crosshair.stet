// The keyboard's pointer. It steps over a lattice that's stretched to fit the window.
import icons { Icon }
import shading { Vec2 }
import extra/gestures { Motion }
import ./deeds { Means }
import ./session

const columns = 72
const rows = 40

data Aim { column: Int = columns / 2, row: Int = rows / 2 }

var aim = Aim {}
var is_shown = false

fn in_pixels(across: Int, down: Int) -> (F64, F64) {
  (width, height) = Window.size()
  (F64(across * width) / columns, F64(down * height) / rows)
}

fn place() -> Vec2 {
  (x, y) = in_pixels(@aim.column, @aim.row)
  session.eye.place_at(x, y)
}

fn slide_hill(across: Int, down: Int) {
  ((x, y), (dx, dy)) = (in_pixels(@aim.column, @aim.row), in_pixels(across, down))
  session.move_eye(Motion { x, y, dx, dy })
}

// At the window's edge, the hill moves under it instead.
pub fn move(across: Int, down: Int, is_dragging: Bool, means: Means) {
  from = place()
  next = Aim { column: @aim.column + across, row: @aim.row + down }
  if 0 < next.column < columns and 0 < next.row < rows {
    @aim = next
    if is_dragging and session.tool == :look { slide_hill(across, down) }
  } else {
    slide_hill(-across, -down)
  }

  if is_dragging { session.drag_tool(from, place(), means) }
  session.hold_torch(place())
  @is_shown = true
}

pub fn tap(means: Means) {
  if session.tool == :rain {
    session.toggle_cloud(place(), means)
  } else {
    session.tap_tool(place(), means)
  }

  @is_shown = true
}

pub fn hide() { @is_shown = false }

pub view Crosshair() {
  if @is_shown {
    <div
      class="crosshair"
      style.left="{F64(@aim.column * 100) / columns}%"
      style.top="{F64(@aim.row * 100) / rows}%"
    >
      <Icon name={icons.crosshair}/>
    </div>
  }
}
