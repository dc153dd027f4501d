// Helpers for the tests that look at the picture.
import shading { Camera2d, Vec2, vec2 }
import test_tabs { BrowserTab, TestColor, css, open_blank_tab, wait }
import ./viewer/camera { Layout }
import ./world { World }

const window = vec2(960, 600)

// The same steps always give the same world, so `twin` tells a test where things ought to be.
pub data Sighting { tab: BrowserTab, twin: World, view: Camera2d }

// The page starts paused for someone who wants less motion, so it stays the same as its twin.
pub fn open_sea() -> Sighting {
  tab = open_blank_tab()
  tab.add_gpu()
  tab.set_reduced_motion(true)
  tab.set_frame_rate(5)
  tab.set_gpu_drawing(false)
  tab.resize(960, 600)
  tab.visit("/")
  twin = World.under_way(camera.sea_width_for(window.x / window.y))
  wait(200ms)
  view = camera.overview(twin.width, window.x / window.y, layout_of(tab))
  sea = Sighting { tab, twin, view }
  sea.let_pass(0s)
  sea
}

pub fn layout_of(tab: BrowserTab) -> Layout {
  covers = tab.bounding_boxes(css(".toolbar, .footer .hint")).filter(box => box.height > 0.0)
  top = covers.min_by(box => box.y) else panic("there's always a toolbar")
  (canvas, card) = (tab.bounding_box(css("canvas")), tab.bounding_box(css(".card-slot")))
  Layout {
    footer_top: F32(top.y / canvas.height),
    card_corner: vec2(F32((card.x + card.width) / canvas.width), F32(card.y / canvas.height)),
  }
}

// A page that draws nothing, and starts paused so that its words hold still.
pub fn open_page(width: Int, height: Int) -> BrowserTab {
  tab = open_blank_tab()
  tab.add_gpu()
  tab.set_reduced_motion(true)
  tab.set_frame_rate(5)
  tab.set_gpu_drawing(false)
  tab.resize(width, height)
  tab.visit("/")
  wait(400ms)
  tab
}

fn Sighting.pixel_of(self, place: Vec2) -> Vec2 { (place - @view.top_left) / @view.size * window }

pub fn Sighting.point_at(self, place: Vec2) {
  pixel = @pixel_of(place)
  @tab.point_at(css("canvas"), F64(pixel.x), F64(pixel.y))
}

pub fn Sighting.drag(self, from: Vec2, to: Vec2) {
  @point_at(from)
  @tab.pointer_down()
  @point_at(to)
  @tab.pointer_up()
}

// Drawing in software is slow, so only the end of a wait is drawn.
pub fn Sighting.let_pass(self, time: Duration) {
  wait(time)
  @tab.set_gpu_drawing(true)
  wait(200ms)
  @tab.set_gpu_drawing(false)
}

pub fn Sighting.color(self, place: Vec2) -> TestColor {
  pixel = @pixel_of(place)
  @tab.color_at(css("canvas"), F64(pixel.x), F64(pixel.y))
}

// Whether any pixel within `radius` meters of a place, across or down, has a color that's wanted.
pub fn Sighting.shows(self, place: Vec2, radius: F32, is_wanted: fn(TestColor) -> Bool) -> Bool {
  any step in -3..=3 {
    offset = F32(step) / 3 * radius
    is_wanted(@color(place + vec2(offset, 0))) or is_wanted(@color(place + vec2(0, offset)))
  }
}

pub fn is_clear_of_birds(place: Vec2, world: World) -> Bool {
  world.colony.places_under_water().all(bird => (bird - place).length() > 3)
}

// Whether no fish or bird is drawn over this place.
pub fn is_in_clear_water(place: Vec2, world: World) -> Bool {
  world.shoals.nearest(place, 2) is none and is_clear_of_birds(place, world)
}

// The morning sky is pink, so these two ask for more green than that has.
pub fn is_yellow(color: TestColor) -> Bool { color.g > 170 and color.b < color.g - 60 }

pub fn is_spray(color: TestColor) -> Bool { color.g > 185 and color.b > 170 }

pub fn brightness(color: TestColor) -> Int { color.r + color.g + color.b }

pub fn is_golden(color: TestColor) -> Bool { color.r > 90 and color.r > color.b }

pub fn is_black(color: TestColor) -> Bool { brightness(color) < 170 }

pub fn is_white(color: TestColor) -> Bool { min(color.r, min(color.g, color.b)) > 140 }

pub fn is_orange(color: TestColor) -> Bool { color.r > 200 and color.b < 90 }

pub fn is_red(color: TestColor) -> Bool { color.r > 180 and color.g < 140 and color.b < 140 }

// Whether a color is close to this one.
pub fn is_like(color: TestColor, r: Int, g: Int, b: Int) -> Bool {
  max((color.r - r).abs(), max((color.g - g).abs(), (color.b - b).abs())) < 45
}

pub fn is_ice(color: TestColor) -> Bool {
  color.g > 140 and color.b > 140 and color.r < color.g - 30
}

// The water has almost no red in it, and a track has nearly as much red as green.
pub fn is_silver(color: TestColor) -> Bool { color.r > 45 and color.b > color.r }
