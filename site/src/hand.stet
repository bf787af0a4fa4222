// The canvas, where the guide's pointer becomes deeds, and the handle on the water level.
import browser
import icons { Icon }
import page
import shading { Vec2 }
import extra/gestures
import ./crosshair
import ./session
import ./world

// A finger may be the first of a pinch, which mustn't become a deed, so its cloud waits this long.
const cloud_delay = 250ms

// A press on the hill. `tool_at` is where the tool last touched, and is none if the press moves
// the view instead.
data Press { is_finger: Bool, tool_at: Vec2?, began_on_words: Bool }

// Where the tool acts if it's only tapped or held. On the page's words, it has to be dragged.
fn Press.tap_place(self) -> Vec2? {
  if @began_on_words { none } else { @tool_at }
}

// Each new press replaces this, and it ends when any pointer is lifted.
var press: Press? = none

pub fn is_finger_on_hill() -> Bool { @press?.is_finger == true }

// The pointer goes through these panels to the hill, so that she can draw and zoom behind them.
fn is_on_words(event: PointerEvent) -> Bool {
  [".story", ".tally", ".hint"].any(panel => {
    page.rect(panel) is some(box)
      and box.x <= event.client_x < box.x + box.width
      and box.y <= event.client_y < box.y + box.height
  })
}

pub view Hillside() {
  var pointers = gestures.Pointers()

  fn begin_press(event: PointerEvent) {
    crosshair.hide()
    @pointers.press(event)
    uses_tool = @pointers.count() == 1 and event.button == 0 and session.tool != :look
    @press = Press {
      is_finger: event.touch,
      tool_at: if uses_tool { session.eye.place_at(event.x, event.y) } else { none },
      began_on_words: is_on_words(event),
    }

    session.let_go(:tool)
    session.end_cloud()
    gather_cloud(event.touch)
  }

  action gather_cloud(is_finger: Bool) {
    restart if running

    if is_finger { await sleep(cloud_delay) }
    if @press?.tap_place() is some(at) { session.hold_cloud(at) }
  }

  fn move(event: PointerEvent) {
    at = session.eye.place_at(event.x, event.y)
    session.hold_torch(at)
    motion = @pointers.move(event) else return
    from = @press?.tool_at else return session.move_eye(motion)
    session.drag_tool(from, at, :pointer(:tool))
    session.hold_cloud(at)
    if edit @press is some(dragged) { dragged.tool_at = at }
  }

  fn end_press(was_tap: Bool) {
    if was_tap and @press?.tap_place() is some(at) { session.tap_tool(at, :pointer(:tool)) }

    @press = none
    session.let_go(:tool)
    session.end_cloud()
  }

  <canvas
    role="img"
    aria-label="A slice through a limestone hill, with caves and stalactites"
    class.looking={session.tool == :look}
    on.mount={session.draw_on(element)}
    on.pointerdown={begin_press(event)}
    on.pointermove={move(event)}
    on.pointerup={end_press(@pointers.lift(event))}
    on.pointercancel={
      @pointers.cancel(event)
      end_press(false)
    }
    on.pointerleave={session.hold_torch(none)}
    on.contextmenu={event.prevent_default()}
    on.wheel.prevent={session.move_eye(gestures.wheel(event, always_zooms: true))}
  ></canvas>
}

pub view WaterHandle() {
  // How many pixels below the water level the handle is held, if it is.
  var grip: F64? = none

  fn take_hold(event: PointerEvent) {
    if event.button == 0 {
      @grip = event.client_y - session.eye.top_of_row(session.water_level)
    }
  }

  fn drag(event: PointerEvent) {
    below = @grip else return
    row = session.eye.place_at(event.client_x, event.client_y - below).y.round().to_int_clamped()

    // Setting the level stops the river from cutting down, which a mere touch shouldn't do.
    if row != session.water_level { session.set_water_level(row, :pointer(:handle)) }
  }

  fn let_go() {
    @grip = none
    session.let_go(:handle)
  }

  <div
    class="water-handle"
    role="slider"
    tabindex="0"
    aria-label="Water level"
    aria-orientation="vertical"
    aria-valuemin="0"
    aria-valuemax={world.lowest_water - world.highest_water}
    aria-valuenow={world.lowest_water - session.water_level}
    style.--water-line="{session.eye.top_of_row(session.water_level)}px"
    on.pointerdown={take_hold(event)}
    on.pointermove={drag(event)}
    on.pointerup={let_go()}
    on.pointercancel={let_go()}
  >
    <Icon name={icons.chevrons_up_down}/>
    "Water level"
  </div>
}
