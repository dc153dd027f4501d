import shading { Vec2, vec2 }
import test_tabs { BoundingBox, BrowserTab, css, open_blank_tab, role, wait }
import ./life/colony { Colony }
import ./life/units { meters }
import ./looking { first_picture, is_golden, is_ice, is_like, is_white, open_page, visit }

with test_tabs

test "the page counts the birds and their catch, and marks the depths where they are" {
  set_time_limit(480s)
  var page = first_picture()
  world = page.twin.world
  (diving, caught) = (world.colony.places_under_water().size, world.curtain.catches.size)
  flying = world.colony.sea.divers.count(diver => diver.height > 0)
  hungry = world.colony.parents().count(parent => parent.burrow.is_hungry())
  tally =
    "{diving} diving · {36 - diving - flying} resting · {flying} flying · {caught} fish caught"
  expect page.tab.texts(css(".masthead p")) == [tally, "{hungry} of 9 chicks hungry · 0 fledged"]

  // The surface is 120 pixels down, and 82 meters reach the hint, which is 522 down.
  mark = page.tab.bounding_box(css(".gauge span", text: "40 m"))
  expect (mark.y + mark.height / 2.0 - 316.0).abs() < 2.0

  page.press(:pause)
  page.draw_frame(after: 3 * 5)
  expect page.tab.texts(css(".masthead p"))[0] != tally
  expect page.tab.attribute("Pause", "aria-pressed") == "false"
}

test "the buttons melt the ice and add more" {
  set_time_limit(480s)
  var page = first_picture()
  page.click("Melt ice", :melt_or_bring_back)
  page.draw_frame()
  expect not is_ice(page.color(vec2(100, 1)))

  page.click("Add ice", :add_ice)
  page.click("Hurry", :hurry)
  page.click("Pause", :pause)
  page.draw_frame(after: 3 * 5)
  expect is_ice(page.color(vec2(83, 1))) and not is_ice(page.color(vec2(100, 1)))
}

test "Add ice is disabled while there's no room for a floe" {
  set_time_limit(480s)
  tab = open_page(1280, 720)
  expect tab.is_enabled("Add ice")
  for (key, has_room) in [
    ("i", true), ("i", true), ("i", true), ("i", false), ("m", true), ("m", false),
  ] {
    tab.press(key)
    wait(200ms)
    expect tab.is_enabled("Add ice") == has_room
  }
}

test "the floe is drawn in its old place on the frame after it's brought back" {
  set_time_limit(480s)
  var page = first_picture()
  floe = page.twin.world.colony.sea.ice.floes[0]
  (left, right) = (meters(floe.left), meters(floe.right))
  for (button, is_there) in [("Melt ice", false), ("Bring ice back", true)] {
    page.click(button, :melt_or_bring_back)
    page.draw_frame()
    for x in [left + 2, right - 2] { expect is_ice(page.color(vec2(x, 1))) == is_there }
    for x in [left - 1, right + 1] { expect not is_ice(page.color(vec2(x, 1))) }
  }
}

// Holds a key down until the keyboard has repeated it three times.
fn hold(tab: BrowserTab, key: Str) {
  tab.key_down(key)
  for _ in 0..3 { tab.key_repeat(key) }
  tab.key_up(key)
  wait(200ms)
}

test "holding P down switches the pause once" {
  set_time_limit(480s)
  tab = open_page(360, 740)
  hold(tab, "p")
  expect tab.attribute("Pause", "aria-pressed") == "false"
}

// Checks the melting button's name and tip, and returns the boxes of all the buttons.
fn expect_ice_button(tab: BrowserTab, words: Str) -> List<BoundingBox> {
  expect tab.count(role(:button, "Melt ice")) + tab.count(role(:button, "Bring ice back")) == 1
  expect tab.attribute(role(:button, words), "data-tip") == words
  tab.bounding_boxes(css(".toolbar button"))
}

test "two clicks in one place melt the ice and bring it back, and no button moves" {
  set_time_limit(480s)
  (width, height) = each((1280, 720), (320, 568), (800, 600))
  tab = open_page(width, height)
  boxes = expect_ice_button(tab, "Melt ice")
  expect boxes.all(box => 0.0 <= box.x and box.x + box.width <= F64(width))
  tab.hover("Melt ice")
  for words in ["Bring ice back", "Melt ice"] {
    tab.pointer_down()
    tab.pointer_up()
    wait(200ms)
    expect expect_ice_button(tab, words) == boxes and tab.is_focused(words)
    expect tab.texts(css(".toolbar button"))[5] == if width > 760 { words } else { "" }
  }
}

test "a second click counts even if the icon changes under the pointer in the middle of it" {
  set_time_limit(480s)
  tab = open_page(320, 568)

  // The pointer is on the sun's rim, which is a part of the icon that goes away.
  tab.point_at(css(`.toolbar [data-tip-keys="M"] svg`), 16.0, 12.0)
  tab.pointer_down()
  tab.pointer_up()
  tab.pointer_down()
  wait(200ms)
  _ = expect_ice_button(tab, "Bring ice back")
  tab.pointer_up()
  wait(200ms)
  _ = expect_ice_button(tab, "Melt ice")
}

test "the melting button has an icon and a tooltip for each of its uses" {
  set_time_limit(480s)
  (width, height) = each((1280, 720), (320, 568))
  tab = open_page(width, height)
  var icons = Set<Text>()
  for words in ["Melt ice", "Bring ice back", "Melt ice"] {
    tab.hover(css("canvas"))
    tab.hover(words)
    wait(600ms)
    expect tab.has_text(role(:tooltip), words)
    icons.add(tab.attribute(css(`.toolbar [data-tip-keys="M"] path:last-child`), "d") else "")
    tab.press("m")
    wait(200ms)
    expect not tab.is_visible(role(:tooltip))
  }

  expect icons.size == 2
}

test "M held for three seconds melts the ice once, and a new sea has nothing to bring back" {
  set_time_limit(480s)
  (width, height) = each((1280, 720), (320, 568))
  tab = open_page(width, height)
  tab.key_down("m")
  for _ in 0..15 {
    wait(200ms)
    _ = expect_ice_button(tab, "Bring ice back")
    tab.key_repeat("m")
  }

  tab.key_up("m")
  wait(200ms)
  _ = expect_ice_button(tab, "Bring ice back")

  if width > height { tab.resize(390, 700) } else { tab.resize(568, 320) }
  wait(400ms)
  _ = expect_ice_button(tab, "Melt ice")
}

// P is left to a test above, since the two pages only stay alike while they're paused.
test "holding any key down leaves the page's words and switches as one press does" {
  set_time_limit(480s)
  (pressed, held) = (open_page(960, 600), open_page(960, 600))
  for command in Command.all.filter(command => command != :pause) {
    pressed.press(command.keys)
    hold(held, command.keys)
    expect held.screen() == pressed.screen()
  }
}

test "holding an arrow key down goes on moving the fish" {
  set_time_limit(480s)
  var page = first_picture()
  world = page.twin.world
  middle = world.shoals.schools[0].center
  fish = world.shoals.nearest(middle + vec2(0, 10), 10) else panic("the school has a lowest fish")
  below = fish.at + vec2(0, 4 * 6)
  expect not page.shows(below, 2, is_golden)
  hold(page.tab, "down")
  page.draw_frame()
  expect page.shows(below, 2, is_golden)
}

test "on a phone the controls fit, the world runs by itself, and the help opens and closes" {
  set_time_limit(480s)
  tab = open_blank_tab()
  tab.add_gpu()
  tab.set_gpu_drawing(false)
  tab.resize(360, 740)
  tab.visit("/")
  wait(100ms)
  toolbar = tab.bounding_box(css(".toolbar"))
  expect toolbar.x >= 0.0 and toolbar.x + toolbar.width <= 360.0
  expect tab.attribute("Pause", "aria-pressed") == "false"

  tab.click("Help")
  expect tab.is_visible("Send the fish down") and tab.has_text(css("dialog"), "has a chick")
  expect tab.is_visible("Melt ice, or bring it back")
  expect tab.has_text(css("dialog ul"), "Melt ice clears the sea, and then reads Bring ice back.")
  tab.click("Close")
  expect not tab.is_visible("Send the fish down")
}

test "on a phone, the help opens at its beginning" {
  set_time_limit(480s)
  tab = open_page(360, 740)
  tab.click("Help")
  wait(400ms)
  expect tab.bounding_box(css("dialog h2")).y > 0.0
}

test "in a window of any shape, the help's title is in sight when it opens, and it can be closed" {
  set_time_limit(480s)
  (width, height) = each((320, 480), (740, 340), (1280, 650))
  tab = open_page(width, height)
  tab.click("Help")
  wait(400ms)
  (box, title) = (tab.bounding_box(css("dialog")), tab.bounding_box(css("dialog h2")))
  expect 0.0 <= box.y <= title.y and title.y + title.height <= box.y + box.height <= F64(height)

  tab.press("tab")
  expect tab.is_focused("Close")
  tab.press("enter")
  expect tab.count(css("dialog")) == 0
}

test "Plans marks where each resting bird means to dive, and rings each diver with its air" {
  set_time_limit(480s)
  var page = first_picture()
  flock = page.twin.world.colony
  returning = flock.birds.filter(bird => bird.plan_age < 2 and bird.plan.source == :own_catch)
  goal = returning[0].plan.place + vec2(0.7, 0)
  deepest = flock.places_under_water().max_by(place => place.y) else panic("some are diving")
  top_of_ring = deepest + vec2(0.5, -2.45)
  expect not page.shows(goal, 0.3, color => is_like(color, 108, 243, 188))
  expect not page.shows(top_of_ring, 0.3, color => is_like(color, 255, 137, 124))

  page.click("Plans", :plans)
  page.draw_frame()
  expect page.shows(goal, 0.3, color => is_like(color, 108, 243, 188))
  expect page.shows(top_of_ring, 0.3, color => is_like(color, 255, 137, 124))
  expect page.tab.is_visible("air to get back")
}

// The top of an arc that has just been drawn in full between two floating birds, if there is one.
fn top_of_arc(colony: Colony) -> Vec2? {
  for number, bird in colony.birds {
    :neighbor(teacher) = bird.plan.source else continue
    (from, to) = (colony.place(teacher), colony.place(number))
    are_afloat = [colony.sea.divers[teacher], colony.sea.divers[number]].all(
      diver => diver.is_resting() and colony.sea.ice.is_open(diver.spot.x)
    )
    if 0.7 < bird.plan_age < 1 and are_afloat and (to - from).length() > 8 {
      return (from + to) / 2 - vec2(0, 4 + (to - from).length() * 0.16)
    }
  }

  none
}

test "a golden arc joins a bird to the neighbor that it has just copied" {
  set_time_limit(480s)
  var page = visit(960, 600)
  page.run_until(stage => top_of_arc(stage.world.colony) is not none)
  top = top_of_arc(page.twin.world.colony) else panic("it stopped at an arc")
  expect page.shows(top, 0.5, color => is_like(color, 255, 206, 80))
}

test "tapping a bird shows its card, and fills the middle of the window with it" {
  set_time_limit(480s)
  var page = visit(960, 600)
  world = page.twin.world
  divers = world.colony.sea.divers
  number = divers.find_where(diver => diver.spot.depth > 1000 and 5000 < diver.spot.x < 11_000)
    else panic("some are diving")
  page.drag(world.colony.place(number), world.colony.place(number))
  page.draw_frame(after: 3 * 5)

  diver = divers[number]
  rows = page.tab.texts(css(".portrait li"))
  expect rows.size == 5 and rows[4] == "Spent going down {diver.spending.descending.with_commas()}"
  expect page.tab.has_text(css(".portrait"), " {diver.spot.depth / 100} m")
  view = page.twin.view()
  expect page.shows(view.top_left + view.size / 2, 0.35, is_white)

  page.click("Follow a bird", :follow)
  page.draw_frame()
  expect page.tab.count(css(".portrait")) == 0
}
