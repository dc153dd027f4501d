// Helpers for the tests that open the page and look at the picture.
import shading { Vec2, vec2 }
import test_tabs { BrowserTab, TestColor, css, open_blank_tab, wait }
import ./viewer/camera { Layout }
import ./viewer/command { Command }
import ./viewer/stage { Input, Stage }
import ./world { World }

// A page that draws nothing, and starts paused so that its words hold still.
pub fn open_page(width: Int, height: Int, has_touch: Bool = false) -> BrowserTab {
  tab = open_blank_tab()
  if has_touch { tab.add_touch_screen() }
  tab.add_gpu()
  tab.set_reduced_motion(true)
  tab.set_frame_rate(5)
  tab.set_gpu_drawing(false)
  tab.resize(width, height)
  tab.visit("/")
  wait(400ms)
  tab
}

// A page, and a stage that is given the same input. The same steps always give the same world, so
// `twin` tells a test where things ought to be shown.
pub data Visit { tab: BrowserTab, twin: Stage, window: Vec2 }

// Both start paused.
pub fn visit(width: Int, height: Int, has_touch: Bool = false) -> Visit {
  window = vec2(F32(width), F32(height))
  var twin = Stage(window.x / window.y)
  twin.handle(:command(:pause))
  tab = open_page(width, height, has_touch: has_touch)
  twin.layout = layout_of(tab)
  Visit { tab, twin, window }
}

// A visit whose first picture has been drawn, in a window that's small enough to draw quickly.
pub fn first_picture() -> Visit {
  var page = visit(960, 600)
  page.draw_frame()
  page
}

fn layout_of(tab: BrowserTab) -> Layout {
  covers = tab.bounding_boxes(css(".toolbar, .footer .hint")).filter(box => box.height > 0.0)
  top = covers.min_by(box => box.y) else panic("there's always a toolbar")
  (canvas, card) = (tab.bounding_box(css("canvas")), tab.bounding_box(css(".card-slot")))
  Layout {
    footer_top: F32(top.y / canvas.height),
    card_corner: vec2(F32((card.x + card.width) / canvas.width), F32(card.y / canvas.height)),
  }
}

pub fn Visit.resize(edit self, width: Int, height: Int) {
  @tab.resize(width, height)
  @window = vec2(F32(width), F32(height))
  @twin.resize(@window.x / @window.y)
  @twin.layout = layout_of(@tab)
  @run_frames(1)
}

pub fn Visit.press(edit self, command: Command) {
  @tab.press(command.keys)
  @twin.handle(:command(command))
}

// `command` is what the button ought to do.
pub fn Visit.click(edit self, button: Str, command: Command) {
  @tab.click(button)
  @twin.handle(:command(command))
}

pub fn Visit.pixel_of(self, place: Vec2) -> Vec2 {
  (place - @twin.view().top_left) / @twin.view().size * @window
}

pub fn Visit.place_at(self, x: F32, y: F32) -> Vec2 {
  @twin.view().top_left + vec2(x, y) / @window * @twin.view().size
}

pub fn Visit.drag(edit self, from: Vec2, to: Vec2) {
  (start, end) = (@pixel_of(from).map(it => it.round()), @pixel_of(to).map(it => it.round()))
  @tab.point_at(css("canvas"), F64(start.x), F64(start.y))
  @tab.pointer_down()
  @tab.point_at(css("canvas"), F64(end.x), F64(end.y))
  @tab.pointer_up()
  for input in [Input.press(start / @window), :move(end / @window), :release] {
    @twin.handle(input)
  }
}

// There are five frames in a second. Drawing in software is slow, so these aren't drawn.
pub fn Visit.run_frames(edit self, count: Int) {
  wait(200ms * count)
  for _ in 0..count { @twin.advance(0.2) }
}

// Runs this many frames, and then one more that's drawn.
pub fn Visit.draw_frame(edit self, after: Int = 0) {
  @run_frames(after)
  @tab.set_gpu_drawing(true)
  @run_frames(1)
  @tab.set_gpu_drawing(false)
}

// Ends a pause until something has happened, and draws that moment.
pub fn Visit.run_until(edit self, is_done: fn(Stage) -> Bool) {
  @press(:pause)
  var frames = 0
  while not is_done(@twin) {
    @twin.advance(0.2)
    frames += 1
    expect frames < 2000
  }

  wait(200ms * frames)
  @press(:pause)
  @draw_frame()
}

pub fn Visit.color(self, place: Vec2) -> TestColor {
  pixel = @pixel_of(place)
  @tab.color_at(css("canvas"), F64(pixel.x), F64(pixel.y))
}

// Whether any pixel within `radius` meters of a place, across or down, has a color that's wanted.
pub fn Visit.shows(self, place: Vec2, radius: F32, is_wanted: fn(TestColor) -> Bool) -> Bool {
  any step in -3..=3 {
    offset = F32(step) / 3 * radius
    is_wanted(@color(place + vec2(offset, 0))) or is_wanted(@color(place + vec2(0, offset)))
  }
}

pub fn is_clear_of_birds(place: Vec2, world: World) -> Bool {
  world.colony.places_under_water().all(bird => (bird - place).length() > 3)
}

// Whether no fish or bird is drawn over this place.
pub fn is_in_clear_water(place: Vec2, world: World) -> Bool {
  world.shoals.nearest(place, 2) is none and is_clear_of_birds(place, world)
}

// The morning sky is pink, so these two ask for more green than that has.
pub fn is_yellow(color: TestColor) -> Bool { color.g > 170 and color.b < color.g - 60 }

pub fn is_spray(color: TestColor) -> Bool { color.g > 185 and color.b > 170 }

pub fn brightness(color: TestColor) -> Int { color.r + color.g + color.b }

pub fn is_golden(color: TestColor) -> Bool { color.r > 90 and color.r > color.b }

pub fn is_black(color: TestColor) -> Bool { brightness(color) < 170 }

pub fn is_white(color: TestColor) -> Bool { min(color.r, min(color.g, color.b)) > 140 }

pub fn is_orange(color: TestColor) -> Bool { color.r > 200 and color.b < 90 }

pub fn is_red(color: TestColor) -> Bool { color.r > 180 and color.g < 140 and color.b < 140 }

// Whether a color is close to this one.
pub fn is_like(color: TestColor, r: Int, g: Int, b: Int) -> Bool {
  max((color.r - r).abs(), max((color.g - g).abs(), (color.b - b).abs())) < 45
}

pub fn is_ice(color: TestColor) -> Bool {
  color.g > 140 and color.b > 140 and color.r < color.g - 30
}

// The water has almost no red in it, and a track has nearly as much red as green.
pub fn is_silver(color: TestColor) -> Bool { color.r > 45 and color.b > color.r }
