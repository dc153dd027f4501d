// Tests of what the page makes of a mouse and of fingers. Places are pixels in a laptop's window.
import shading { vec2 }
import test_tabs { BrowserTab, TestColor, css, wait }
import ./life/units { meters }
import ./looking { Visit, brightness, is_golden, is_ice, open_page, visit }
import ./viewer/portrait { Portrait }

with test_tabs

// Points at a pixel, and returns the cursor that the next frame shows there.
fn cursor_at(tab: BrowserTab, x: Int, y: Int) -> Text {
  tab.point_at(css("canvas"), F64(x), F64(y))
  wait(200ms)
  style = tab.attribute(css("canvas"), "style") else panic("the canvas has a cursor")
  Text(style.replace("cursor:", "").replace(";", "").trim())
}

test "the cursor shows what a press would take hold of, and what's being dragged" {
  set_time_limit(480s)
  tab = open_page(1280, 720)
  expect cursor_at(tab, 640, 600) == "default"

  // These are the floe, the left school, the floe's left end and open water.
  (x, y, pointing, dragging) = each(
    (750, 146, "grab", "grabbing"),
    (270, 248, "grab", "grabbing"),
    (672, 146, "ew-resize", "ew-resize"),
    (400, 146, "crosshair", "ew-resize"),
  )
  expect cursor_at(tab, x, y) == pointing
  tab.pointer_down()
  expect cursor_at(tab, x - 60, y) == dragging
}

fn is_bar(color: TestColor) -> Bool { brightness(color) > 650 }

test "pointing at a floe draws a white bar at each of its ends" {
  set_time_limit(480s)
  var page = visit(1280, 720)
  floe = page.twin.world.colony.sea.ice.floes[0]
  below_ends = [floe.left, floe.right].map(x => vec2(meters(x), 4.3))
  for (y, has_bars) in [(600.0, false), (146.0, true)] {
    page.tab.point_at(css("canvas"), 750.0, y)
    page.draw_frame()
    for place in below_ends { expect page.shows(place, 0.3, is_bar) == has_bars }
  }
}

test "a second finger does nothing while the first is dragging a school" {
  set_time_limit(480s)
  var page = visit(1280, 720, has_touch: true)
  (tab, sea) = (copy page.tab, css("canvas"))
  tab.finger_down(sea, 270.0, 248.0)
  tab.finger_move(sea, 270.0, 350.0)
  page.run_frames(1)
  tab.finger_down(sea, 750.0, 146.0, finger: 2)
  tab.finger_move(sea, 500.0, 146.0, finger: 2)
  tab.finger_up(finger: 2)
  page.run_frames(1)
  tab.finger_move(sea, 270.0, 500.0)
  tab.finger_up()

  // A floe that had been sent away would have left by now, or would be waiting for a bird.
  page.draw_frame(after: 2 * 5)
  expect page.shows(page.place_at(280, 495), 3, is_golden)
  for y in [F32(248), 350] { expect not page.shows(page.place_at(280, y), 3, is_golden) }
  for x in [F32(684), 824] { expect is_ice(page.color(page.place_at(x, 150))) }
  expect not tab.has_text(css("main"), "The ice is waiting")
}

test "a touch on a chick follows its parent if the finger lifts, and not if it's canceled" {
  set_time_limit(480s)
  var page = visit(1280, 720, has_touch: true)
  parent = page.twin.world.colony.birds[3].parent else panic("the fourth bird has a chick")
  chick = page.pixel_of(parent.chick_place)
  page.tab.finger_down(css("canvas"), F64(chick.x), F64(chick.y))
  page.tab.cancel_touch()
  page.run_frames(2)
  expect page.tab.count(css(".portrait")) == 0

  page.tab.finger_down(css("canvas"), F64(chick.x), F64(chick.y))
  page.tab.finger_up()
  page.run_frames(2)
  expect page.tab.texts(css(".portrait h2")) == [Portrait.about(3, page.twin.world).name]
}
