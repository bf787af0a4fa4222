// The bar under the year, which has a mark for each deed and takes her to any year.
import ./session

fn percent(year: Int) -> F64 { F64(year) * 100.0 / F64(session.span) }

pub view Timeline() {
  var is_held = false

  // Some phones only let a slider be dragged by its thumb, so this follows the pointer itself.
  fn follow(event: PointerEvent) {
    if not @is_held { return }
    year = event.x / event.width * F64(session.span)
    session.go_to(year.round().to_int_clamped(0, session.span))
  }

  <div class="timeline">
    <div class="past" style.width="{percent(session.year)}%"></div>
    for k, year in session.marks key k { <div class="mark" style.left="{percent(year)}%"></div> }
    <div class="goal" style.left="{percent(session.goal)}%"></div>
    <input
      type="range"
      aria-label="Timeline"
      aria-valuetext="Year {session.goal.with_commas()}"
      min="0"
      max={session.span}
      value={session.goal}
      on.input={if not @is_held { session.go_to(value) }}
      on.pointerdown={
        @is_held = event.button == 0
        follow(event)
      }
      on.pointermove={follow(event)}
      on.pointerup={@is_held = false}
      on.pointercancel={@is_held = false}
    />
  </div>
}
