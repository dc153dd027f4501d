// Tests of where the sea is shown, among the page's own words and controls.
import shading { Vec2, vec2 }
import test_tabs { BoundingBox, BrowserTab, css, wait }
import ./life/parent { Errand }
import ./looking { Visit, brightness, is_black, is_golden, is_orange, is_white, open_page, visit }
import ./picture/birds { drawn_place }
import ./picture/chick { Chick }
import ./picture/guides { side_inset }
import ./picture/scene { Scene }
import ./viewer/portrait { Portrait }
import ./viewer/command { Command }

with test_tabs

// The pixels within `radius` meters of a place, across and down.
fn Visit.box_around(self, place: Vec2, radius: F32) -> BoundingBox {
  (low, high) = (@pixel_of(place - radius), @pixel_of(place + radius))
  BoundingBox {
    x: F64(low.x),
    y: F64(low.y),
    width: F64(high.x - low.x),
    height: F64(high.y - low.y),
  }
}

fn middles_of_schools(stage: Stage) -> List<Vec2> {
  stage.world.shoals.schools.map(school => school.center)
}

test "the deepest schools are clear of the toolbar and the hint, and can be dragged up again" {
  set_time_limit(480s)
  (width, height) = each((1280, 720), (390, 700), (800, 360))
  var page = visit(width, height)
  page.press(:pause)
  for _ in 0..12 { page.press(:fish_down) }
  page.run_frames(15 * 5)
  expect middles_of_schools(page.twin).any(middle => middle.y == 75)

  covers = page.tab.bounding_boxes(css(".toolbar, .footer .hint"))
  for fish in page.twin.world.shoals.swimming() {
    expect not covers.any(cover => cover.overlaps(page.box_around(fish.at, 0.9)))
  }

  page.draw_frame()
  expect middles_of_schools(page.twin).all(middle => page.shows(middle, 3, is_golden))
  for school in 0..page.twin.world.shoals.schools.size {
    middle = middles_of_schools(page.twin)[school]
    page.drag(middle, vec2(middle.x, 30))
  }

  page.run_frames(6 * 5)
  expect middles_of_schools(page.twin).all(middle => (middle.y - 30).abs() < 3)
  page.draw_frame()
  expect middles_of_schools(page.twin).all(middle => page.shows(middle, 3, is_golden))
}

// The smallest windows, the largest, and those on each side of a change in the style sheet.
fn windows() -> List<(Int, Int)> {
  [320, 390, 568, 600, 601, 761, 1280, 3840]
    .flat_map(width => [320, 480, 481, 568, 720, 2160].map(height => (width, height)))
    .filter(((width, height)) => max(width, height) >= 568)
    .sorted_by(((width, height)) => width * 100 / height)
}

// How far down the window a depth is shown, going by the marks at its side.
fn level_of(depth: F64, tab: BrowserTab) -> F64 {
  marks = tab.bounding_boxes(css(".gauge span")).map(mark => mark.y + mark.height / 2.0)
  marks[0] + (marks[2] - marks[0]) * (depth - 20.0) / 40.0
}

// world.tests shows that no fish's middle goes below 81 meters, and a fish is under 2 meters long.
test "in any window, all the water that a fish can reach is above the toolbar and the hint" {
  set_time_limit(480s)
  tab = open_page(320, 2160)
  for (width, height) in windows() {
    tab.resize(width, height)
    wait(400ms)
    floor = level_of(81.9, tab)
    expect tab.bounding_boxes(css(".toolbar, .footer .hint"))
      .all(cover => cover.height == 0.0 or floor <= cover.y)
    expect (level_of(0.0, tab) - F64(height) / 5.0).abs() < 1.0
  }
}

test "the sea holds still when the key to the plans or the warning comes" {
  set_time_limit(480s)
  (width, height) = each((320, 568), (568, 320), (1280, 720))
  var page = visit(width, height)
  floor = level_of(80.0, page.tab)
  page.press(:plans)
  page.press(:melt_or_bring_back)
  page.drag(vec2(7, 0), vec2(page.twin.world.width - 7, 0))
  page.run_frames(3)
  expect page.tab.is_visible("air to get back") and page.tab.has_text(css(".stranding"), "waiting")
  expect not page.tab.is_visible("Drag a school deeper, slide the ice over it, or tap a bird.")
  expect level_of(80.0, page.tab) == floor
}

fn followed_bird(stage: Stage) -> Int { stage.followed else panic("a bird is being followed") }

fn drawn_bird(stage: Stage) -> Vec2 {
  scene = Scene(stage.world.time(), stage.view(), 1, stage.world.width)
  drawn_place(stage.world, followed_bird(stage), scene)
}

fn Visit.is_bird_under(self) -> Bool {
  @twin.world.colony.sea.divers[followed_bird(@twin)].is_under()
}

fn Visit.holds(self, box: BoundingBox) -> Bool {
  0.0 <= box.x <= F64(@window.x) - box.width and 0.0 <= box.y <= F64(@window.y) - box.height
}

// Returns the card's box. All of a bird is drawn within 2.7 meters of its middle.
fn Visit.expect_bird_in_sight(self) -> BoundingBox {
  covers = @tab.bounding_boxes(css(".portrait, .toolbar"))
  bird = @box_around(drawn_bird(@twin), 2.7)
  expect covers.size == 2 and not covers.any(cover => cover.overlaps(bird))
  expect @holds(bird) and @holds(covers[0]) and not covers[0].overlaps(covers[1])
  covers[0]
}

fn Visit.expect_whole_card(self) {
  bird = Portrait.about(followed_bird(@twin), @twin.world)
  shares = bird.shares.map(share => "{share.label} {share.air.with_commas()}")
  expect shares.size == 5
  lines = [some(bird.name), bird.doing, bird.plan, bird.chick].filter_map(line => line)
  expect @tab.texts(css(".portrait :is(h2, p, li)")) == lines + shares
}

// Checks every frame until the bird has come up this many times, and returns the places it went.
fn Visit.watch_bird(edit self, surfacings: Int) -> List<Vec2> {
  (first, slot) = (@expect_bird_in_sight(), @tab.bounding_box(css(".card-slot")))
  var left = surfacings, places = List<Vec2>()
  while left > 0 {
    was_under = @is_bird_under()
    @run_frames(1)
    card = @expect_bird_in_sight()
    expect (card.x, card.y) == (first.x, first.y) and card.height <= slot.height
    if @is_bird_under() { @expect_whole_card() } else if was_under { left -= 1 }
    places.push(drawn_bird(@twin))
  }

  places
}

test "a followed bird is clear of the card and the toolbar, through three dives and rests" {
  set_time_limit(480s)
  (width, height) = each((800, 360), (390, 700))
  var page = visit(width, height)
  page.press(:pause)
  page.run_frames(10 * 5)
  page.press(:follow)
  page.run_frames(5)
  _ = page.watch_bird(4)
  page.draw_frame()
  expect page.shows(drawn_bird(page.twin), 1, is_white)
}

// Taps the next bird that sets out for a school, and gives the camera a second, in a pause.
fn Visit.follow_bird_bound_for(edit self, school: Int) {
  for _ in 0..1000 {
    @run_frames(1)
    (colony, goal) = (copy @twin.world.colony, middles_of_schools(@twin)[school])
    for number, diver in colony.sea.divers {
      is_setting_out = diver.effort == :descending and 0 < diver.spot.depth < 800
      if is_setting_out and (colony.birds[number].plan.place - goal).length() < 9 {
        @press(:pause)
        @drag(colony.place(number), colony.place(number))
        @run_frames(5)
        expect @twin.followed == number
        @press(:pause)
        return
      }
    }
  }

  panic("no bird dived for the school")
}

test "in the smallest windows and in a hurry, a bird stays in sight down either side of the sea" {
  set_time_limit(480s)
  (width, height) = each((320, 568), (568, 320))
  var page = visit(width, height)
  last = page.twin.world.shoals.schools.size - 1
  page.drag(middles_of_schools(page.twin)[0], vec2(0, 55))
  page.drag(middles_of_schools(page.twin)[last], vec2(page.twin.world.width, 55))
  for command in [Command.hurry, :pause] { page.press(command) }
  for (school, side) in [(0, F32(0)), (last, page.twin.world.width)] {
    page.follow_bird_bound_for(school)
    expect page.watch_bird(1).any(place => place.y > 40 and (place.x - side).abs() < 25)
    page.draw_frame()
    expect page.shows(drawn_bird(page.twin), 1, is_white)
    page.press(:follow)
    page.run_frames(5)
  }
}

test "in any window, the whole card fits, and a second after it comes the bird is in sight" {
  set_time_limit(1920s)
  var page = visit(320, 2160)
  for (width, height) in windows() {
    page.resize(width, height)

    // The diver that's farthest to the left has the tallest card, and is the nearest to it.
    diver = page.twin.world.colony.places_under_water().min_by(place => place.x)
      else panic("some are diving")
    page.drag(diver, diver)
    page.run_frames(5)
    card = page.expect_bird_in_sight()
    expect not page.tab.bounding_boxes(css(".masthead, .footer .hint"))
      .any(words => words.overlaps(card))
    expect (level_of(20.0, page.tab) - F64(page.pixel_of(vec2(0, 20)).y)).abs() < 1.0
    page.press(:follow)
    page.run_frames(15)
  }
}

fn places_of_chicks(stage: Stage) -> List<Vec2> {
  stage.world.colony.parents().map(parent => parent.chick_place)
}

// A chick and its burrow are drawn within 2.3 meters of their middle.
fn Visit.expect_chicks_clear(self) {
  words = @tab.bounding_boxes(css(".masthead > *, .gauge span, .footer > *"))
  for place in places_of_chicks(@twin) {
    chick = @box_around(place, 2.3)
    expect @holds(chick) and not words.any(word => word.overlaps(chick))
  }
}

test "every chick shows its white front in a dark burrow, clear of the page's words" {
  set_time_limit(480s)
  (width, height, chicks) = each((1280, 720, 10), (390, 700, 3), (320, 568, 3), (568, 320, 10))
  var page = visit(width, height)
  page.draw_frame()
  page.expect_chicks_clear()
  expect places_of_chicks(page.twin).size == chicks
  for place in places_of_chicks(page.twin) {
    expect page.shows(place + vec2(-0.3, 0.7), 0.6, is_white)
    expect is_black(page.color(place + vec2(0.6, -1.2)))
  }
}

// The windows are taken in both orders, since a sea is kept through a small change of shape.
test "in any window, every chick is clear of the page's words" {
  set_time_limit(480s)
  sizes = each(windows(), windows().reversed())
  var page = visit(sizes[0].0, sizes[0].1)
  for (width, height) in sizes {
    page.resize(width, height)
    page.expect_chicks_clear()
  }
}

fn fledglings(stage: Stage) -> List<Chick> {
  stage.world.colony.parents().filter_map(Chick.flying_off)
}

test "a chick begs just when it's hungry, grows to fill its burrow, and flies off" {
  set_time_limit(480s)
  var page = visit(1280, 720)
  page.draw_frame()
  young = page.twin.world.colony.parents()
  expect young.any(parent => parent.burrow.is_hungry())
  expect young.any(parent => not parent.burrow.is_hungry())
  for parent in young {
    expect page.shows(parent.chick_place - vec2(0.7, 0.6), 0.5, is_orange)
      == parent.burrow.is_hungry()
    expect is_black(page.color(parent.chick_place + vec2(0, -1.2)))
  }

  page.press(:hurry)
  cliff = page.twin.world.width - 36
  page.run_until(stage => fledglings(stage).any(chick => chick.at.x < cliff))
  grown = page.twin.world.colony.parents().filter(parent => parent.burrow.growth > 9000)
  expect grown.size > 1
  expect grown.all(parent => not is_black(page.color(parent.chick_place + vec2(-0.1, -0.8))))

  fledgling = fledglings(page.twin).min_by(chick => chick.at.x) else panic("one is flying off")
  expect page.shows(fledgling.at + vec2(-0.3, 0.7), 0.5, color => brightness(color) > 400)
  expect not page.shows(fledgling.at + vec2(-4, 0.7), 0.5, color => brightness(color) > 400)
}

fn followed_errand(stage: Stage) -> Errand {
  stage.world.colony.birds[followed_bird(stage)].parent?.errand else panic("it's a parent")
}

// Checks that the whole card is there, in its slot and clear of the lines at the top.
fn Visit.expect_parent_in_sight(self) {
  card = @expect_bird_in_sight()
  expect card.height <= @tab.bounding_box(css(".card-slot")).height
  expect not @tab.bounding_box(css(".masthead")).overlaps(card)
  bird = Portrait.about(followed_bird(@twin), @twin.world)
  expect @tab.texts(css(".portrait p")).map(line => some(line))
    == [some(bird.doing), bird.plan, bird.chick]
}

test "in a hurry, a tapped chick's parent is in sight as it dives, flies home, feeds and lands" {
  set_time_limit(480s)
  (width, height) = each((320, 568), (568, 320), (390, 700), (1280, 720))
  var page = visit(width, height)
  for command in [Command.hurry, :pause] { page.press(command) }
  chick = places_of_chicks(page.twin)[1]
  page.drag(chick, chick)
  page.run_frames(5)
  expect page.twin.followed == 7

  for errand in [Errand.fishing, :deciding, :flying_home, :feeding, :fishing] {
    while followed_errand(page.twin) != errand {
      page.expect_parent_in_sight()
      page.run_frames(1)
    }
  }

  page.expect_parent_in_sight()
}

test "a parent that's paused in the air holds still, and so does its chick's belly" {
  set_time_limit(480s)
  (width, height) = each((320, 568), (568, 320))
  var page = visit(width, height)
  chick = places_of_chicks(page.twin)[1]
  page.drag(chick, chick)
  page.press(:hurry)
  page.run_until(stage => followed_errand(stage) == :flying_back)
  (words, place) = (page.tab.screen(), drawn_bird(page.twin))
  expect words.contains("Flying back") and not words.contains("Chick: 0 of 4")

  page.draw_frame(after: 25 * 5)
  expect page.tab.screen() == words and page.shows(place, 1, is_white)
}

// The last of these windows is so narrow that the sea fills it from side to side.
test "each side of the sea has a mark, which is paler than the water beside it" {
  set_time_limit(480s)
  (width, height) = each((1280, 720), (390, 700), (320, 568), (568, 320), (360, 800))
  var page = visit(width, height)
  page.draw_frame()
  for (x, inward) in [
    (F32(side_inset), F32(1.5)),
    (page.twin.world.width - side_inset, F32(-1.5)),
  ] {
    for depth in [F32(3), 15] {
      water = brightness(page.color(vec2(x + inward, depth)))
      expect page.shows(vec2(x, depth), 0.3, color => brightness(color) > water + 50)
    }
  }
}

test "a shallow school that's paused on its way is drawn where it's dragged, and no ice is lost" {
  set_time_limit(480s)
  var page = visit(1280, 720)
  page.drag(middles_of_schools(page.twin)[0], vec2(30, 0))
  page.press(:pause)
  page.drag(middles_of_schools(page.twin)[0], vec2(150, 0))
  page.run_frames(12)
  for command in [Command.pause, :melt_or_bring_back] { page.press(command) }
  page.run_frames(1)

  school = copy page.twin.world.shoals.schools[0]
  top = school.fish.min_by(fish => fish.at.y) else panic("a school has fish")
  expect school.seen_at().x < 125 and top.at.y < 5.5
  page.drag(vec2(-10, 0), vec2(-4, 0))
  page.drag(top.at + vec2(0, 0.3), top.at + vec2(5, 60.3))
  page.draw_frame()
  expect page.shows(school.seen_at() + vec2(5, 60), 3, is_golden)
  expect page.tab.is_visible("Bring ice back")
}
