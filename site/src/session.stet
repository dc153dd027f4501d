// Runs the stage in the browser: it passes on the viewer's input, and draws each frame.
import browser
import gpu
import graphics
import page
import shading { vec2 }
import ./picture/picture
import ./viewer/camera { Layout }
import ./viewer/report { Report }
import ./viewer/stage { Input, Stage }

pub var has_gpu: Bool? = none
pub var report = Report {}
pub var cursor: Literal = "default"

var screen: HTMLCanvasElement? = none
var inputs: List<Input> = []

pub fn show_on(canvas: HTMLCanvasElement) { @screen = canvas }

pub fn send(input: Input) { @inputs.push(input) }

// A browser may take its GPU away, as after a long sleep, and then have none for a while.
task find_gpu {
  loop {
    @has_gpu = await gpu.start()
    if @has_gpu == true {
      await gpu.lost()
      @has_gpu = none
    }

    await sleep(2s)
  }
}

// Nothing is kept on the GPU from one frame to the next, so the world just waits while it's away.
task play {
  run while @screen is some(canvas)

  var stage = Stage(fit_to_window(canvas))
  if Window.matches_media("(prefers-reduced-motion: reduce)") { stage.handle(:command(:pause)) }

  var last_frame = await Window.next_frame()
  loop {
    now = await Window.next_frame()

    // A hidden tab gets no frames, so the gap is limited.
    seconds = min(now - last_frame, 250.0) / 1000.0
    last_frame = now
    for input in replace(edit @inputs, []) { stage.handle(input) }
    if @has_gpu != true { continue }

    stage.resize(fit_to_window(canvas))
    if measure_layout() is some(layout) { stage.layout = layout }
    stage.advance(seconds)
    picture.draw(canvas, stage)
    (@report, @cursor) = (Report.about(stage), cursor_for(stage))
  }
}

// Returns the canvas's width over its height.
fn fit_to_window(canvas: HTMLCanvasElement) -> F32 {
  graphics.resize_to_display(canvas)
  F32(max(canvas.width, 1)) / F32(max(canvas.height, 1))
}

// The page is measured, since its words wrap by the window and the font. This is none until the
// controls have been put on it.
fn measure_layout() -> Layout? {
  (canvas, card) = (try page.rect("canvas"), try page.rect(".card-slot"))
  (hint, toolbar) = (try page.rect(".footer .hint"), try page.rect(".toolbar"))
  footer = if hint.height > 0.0 { hint } else { toolbar }
  (width, height) = (max(canvas.width, 1.0), max(canvas.height, 1.0))
  Layout {
    footer_top: F32(footer.y / height),
    card_corner: vec2(F32((card.x + card.width) / width), F32(card.y / height)),
  }
}

fn cursor_for(stage: Stage) -> Literal {
  match stage.grip() {
    none => "default"
    some(:edge(..)) | some(:new_floe(..)) => "ew-resize"
    some(:open_water(_)) => "crosshair"
    some(_) => if stage.is_holding() { "grabbing" } else { "grab" }
  }
}
