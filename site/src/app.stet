// The page: the canvas, with the controls laid over it.
import browser
import extra/gestures
import extra/zoomable/buttons
import ./session

view Page() {
  <main class="dark">
    <Hillside/>
    if session.has_gpu == false {
      <p class="alert">"This page needs WebGPU."</p>
    } else {
      <buttons.Buttons
        can_zoom_in={session.eye.can_zoom_in()}
        can_zoom_out={session.eye.can_zoom_out()}
        on.zoom={session.zoom_by(value)}
      />
    }
  </main>
}

view Hillside() {
  var pointers = gestures.Pointers()

  <canvas
    role="img"
    aria-label="A slice through a limestone hill, with caves and stalactites"
    on.mount={session.draw_on(element)}
    on.pointerdown={@pointers.press(event)}
    on.pointermove={if @pointers.move(event) is some(motion) { session.move_eye(motion) }}
    on.pointerup={@pointers.lift(event)}
    on.pointercancel={@pointers.cancel(event)}
    on.wheel.prevent={session.move_eye(gestures.wheel(event, always_zooms: true))}
  ></canvas>
}
