// Tests of where the sea is shown, among the page's own words and controls.
import shading { Vec2, vec2 }
import test_tabs { BoundingBox, BrowserTab, css, wait }
import ./looking { is_golden, open_page }
import ./viewer/command { Command }

with test_tabs

// A page, and a stage that is given the same input, so that it can say where things are shown.
data Visit { tab: BrowserTab, twin: Stage, window: Vec2 }

// Both start paused.
fn visit(width: Int, height: Int) -> Visit {
  window = vec2(F32(width), F32(height))
  var twin = Stage(window.x / window.y)
  twin.handle(:command(:pause))
  Visit { tab: open_page(width, height), twin, window }
}

fn Visit.press(edit self, command: Command) {
  @tab.press(command.keys)
  @twin.handle(:command(command))
}

// There are five frames in a second.
fn Visit.run_frames(edit self, count: Int) {
  wait(200ms * count)
  for _ in 0..count { @twin.advance(0.2) }
}

fn Visit.pixel_of(self, place: Vec2) -> Vec2 {
  (place - @twin.view().top_left) / @twin.view().size * @window
}

fn Visit.drag(edit self, from: Vec2, to: Vec2) {
  (start, end) = (@pixel_of(from).map(it => it.round()), @pixel_of(to).map(it => it.round()))
  @tab.point_at(css("canvas"), F64(start.x), F64(start.y))
  @tab.pointer_down()
  @tab.point_at(css("canvas"), F64(end.x), F64(end.y))
  @tab.pointer_up()
  for input in [Input.press(start / @window), :move(end / @window), :release] {
    @twin.handle(input)
  }
}

// The pixels within `radius` meters of a place, across and down.
fn Visit.box_around(self, place: Vec2, radius: F32) -> BoundingBox {
  (low, high) = (@pixel_of(place - radius), @pixel_of(place + radius))
  BoundingBox {
    x: F64(low.x),
    y: F64(low.y),
    width: F64(high.x - low.x),
    height: F64(high.y - low.y),
  }
}

// Draws a frame, and says whether a wanted color is within `radius` meters of each of the places.
fn Visit.shows(
  edit self,
  places: fn(Stage) -> List<Vec2>,
  radius: F32,
  is_wanted: fn(test_tabs.TestColor) -> Bool,
) -> Bool {
  @tab.set_gpu_drawing(true)
  @run_frames(1)
  @tab.set_gpu_drawing(false)
  places(@twin).all(place => any step in 0..25 {
    pixel = @pixel_of(place + vec2(F32(step % 5 - 2), F32(step / 5 - 2)) * (radius / 2))
    is_wanted(@tab.color_at(css("canvas"), F64(pixel.x), F64(pixel.y)))
  })
}

fn middles_of_schools(stage: Stage) -> List<Vec2> {
  stage.world.shoals.schools.map(school => school.center)
}

test "the deepest schools are clear of the toolbar and the hint, and can be dragged up again" {
  set_time_limit(480s)
  (width, height) = each((1280, 720), (390, 700), (800, 360))
  var page = visit(width, height)
  page.press(:pause)
  for _ in 0..12 { page.press(:fish_down) }
  page.run_frames(15 * 5)
  expect middles_of_schools(page.twin).any(middle => middle.y == 75)

  covers = page.tab.bounding_boxes(css(".toolbar, .footer .hint"))
  for fish in page.twin.world.shoals.swimming() {
    expect not covers.any(cover => cover.overlaps(page.box_around(fish.at, 0.9)))
  }

  expect page.shows(middles_of_schools, 3, is_golden)
  for school in 0..page.twin.world.shoals.schools.size {
    middle = middles_of_schools(page.twin)[school]
    page.drag(middle, vec2(middle.x, 30))
  }

  page.run_frames(6 * 5)
  expect middles_of_schools(page.twin).all(middle => (middle.y - 30).abs() < 3)
  expect page.shows(middles_of_schools, 3, is_golden)
}
