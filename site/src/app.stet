// The page: a canvas that fills the window, with a few words and controls over it.
import browser
import shading { Vec2, vec2 }
import widgets/tooltips
import ./card { Card }
import ./controls
import ./session
import ./viewer/stage { Input }

fn point_of(event: PointerEvent) -> Vec2 {
  vec2(F32(event.x / max(event.width, 1.0)), F32(event.y / max(event.height, 1.0)))
}

view Page() {
  <main class="dark" on.keydown={controls.hear_key(event)}>
    <Sea/>
    <header class="masthead">
      <h1>"One Breath Down"</h1>
      <p>{session.report.tally}</p>
      <p>{session.report.chicks}</p>
    </header>
    if session.has_gpu == false {
      <p class="no-gpu">"This page needs WebGPU."</p>
    } else {
      <Gauge/>
      <div class="card-slot">
        if session.report.followed is some(bird) { <Card bird={bird}/> }
      </div>
      <div class="footer">
        <p class="stranding" role="status">{session.report.warning}</p>
        <p class="hint" class.unseen={session.report.shows_plans}>
          "Drag a school deeper, slide the ice over it, or tap a bird."
        </p>
        if session.report.shows_plans { <Key/> }
        <controls.Toolbar/>
      </div>
    }
    <controls.Help/>
    <tooltips.Tooltips/>
  </main>
}

view Key() {
  <ul class="key" aria-label="Key to the plans">
    <li class="own-catch">"its last catch"</li>
    <li class="neighbor">"copied"</li>
    <li class="probe">"a guess"</li>
    <li class="spare">"air to spare"</li>
    <li class="reserve">"air to get back"</li>
  </ul>
}

view Gauge() {
  <div class="gauge" aria-hidden="true">
    for mark in session.report.marks { <span style.top="{mark.top}%">"{mark.meters} m"</span> }
  </div>
}

// Only the first finger is followed, so that a second can't snatch what it's dragging.
view Sea() {
  var finger: Int? = none

  fn lift(event: PointerEvent, input: Input) {
    if @finger != event.id { return }
    @finger = none
    session.send(input)
  }

  <canvas
    role="img"
    aria-label="Puffins dive for fish in a cold sea, and leave tracks of silver bubbles."
    style.cursor={session.cursor}
    on.mount={session.show_on(element)}
    on.pointerdown={
      if @finger is none and event.button == 0 {
        @finger = event.id
        session.send(:press(point_of(event)))
      }
    }
    on.pointermove={if (@finger else event.id) == event.id { session.send(:move(point_of(event))) }}
    on.pointerup={lift(event, :release)}
    on.pointercancel={lift(event, :leave)}
    on.pointerleave={if @finger is none { session.send(:leave) }}
  ></canvas>
}
