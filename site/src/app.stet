// The page: a canvas that fills the window.
import browser
import shading { Vec2, vec2 }
import ./session

fn point_of(event: PointerEvent) -> Vec2 {
  vec2(F32(event.x / max(event.width, 1.0)), F32(event.y / max(event.height, 1.0)))
}

view Page() {
  <main>
    <Sea/>
    if session.has_gpu == false { <p>"This page needs WebGPU."</p> }
  </main>
}

// Only the first finger is followed, so that a second can't snatch what it's dragging.
view Sea() {
  var finger: Int? = none

  fn lift(event: PointerEvent) {
    if @finger != event.id { return }
    @finger = none
    session.send(:release)
  }

  <canvas
    role="img"
    aria-label="Puffins dive for fish in a cold sea, and leave tracks of silver bubbles."
    style.cursor={session.cursor}
    on.mount={session.show_on(element)}
    on.pointerdown={
      if @finger is none and event.button == 0 {
        @finger = event.id
        session.send(:press(point_of(event)))
      }
    }
    on.pointermove={if (@finger else event.id) == event.id { session.send(:move(point_of(event))) }}
    on.pointerup={lift(event)}
    on.pointercancel={lift(event)}
    on.pointerleave={if @finger is none { session.send(:leave) }}
  ></canvas>
}
