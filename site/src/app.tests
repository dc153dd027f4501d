import shading { vec2 }
import test_tabs { open_tab, wait }
import ./life/curtain { Mark, Strand }
import ./life/day
import ./life/units { across_at, meters }
import ./looking {
  brightness, first_picture, is_black, is_clear_of_birds, is_golden, is_ice, is_in_clear_water,
  is_red, is_silver, is_spray, is_white, is_yellow, visit,
}
import ./picture/scene { Scene }
import ./world { World }

with test_tabs

test "the sea falls away into darkness under a bright sky" {
  set_time_limit(480s)
  page = first_picture()
  levels = [F32(-10), 5, 30, 80].map(depth => brightness(page.color(vec2(0.3, depth))))
  expect levels[0] > levels[1] > levels[2] > levels[3]
  expect levels[0] > 300 and levels[3] < 50
}

test "each school shows as golden fish" {
  set_time_limit(480s)
  page = first_picture()
  for school in page.twin.world.shoals.schools {
    expect page.shows(school.center, 4, is_golden)
    expect not page.shows(vec2(school.center.x, 78), 4, is_golden)
  }
}

test "resting birds show their black backs, and divers their white fronts" {
  set_time_limit(480s)
  page = first_picture()
  world = page.twin.world
  places = List.filled_by(world.colony.birds.size, bird => world.colony.place(bird))
  for place in places.filter(place => place.y == 0)[..5] {
    expect page.shows(place - vec2(0, 0.6), 0.5, is_black)
    expect not page.shows(place - vec2(0, 3.5), 0.5, is_black)
  }

  for place in places.filter(place => place.y > 5)[..5] { expect page.shows(place, 0.6, is_white) }
}

test "silver tracks hang where the birds have been, and nowhere else" {
  set_time_limit(480s)
  page = first_picture()
  world = page.twin.world
  recent = world.curtain.strands.filter(
    strand => 33 < strand.born < 34 and strand.to.y > 5 and is_in_clear_water(strand.to, world)
  )
  for k in 0..6 {
    expect page.shows(recent[k * recent.size / 6].to, 0.3, is_silver)
  }

  expect not page.shows(vec2(80, 78), 3, is_silver)
}

test "fresh tracks are strung with bubbles, which are brighter than the thread" {
  set_time_limit(480s)
  page = first_picture()
  world = page.twin.world
  fresh = world.curtain.strands.filter(
    strand => strand.born > 33.5 and strand.to.y > 5 and is_in_clear_water(strand.to, world)
  )
  expect fresh.count(strand => page.shows(strand.to, 0.35, color => color.r > 165)) > fresh.size / 7
}

test "a catch leaves a golden glint, and shows in the bird's beak when it's up" {
  set_time_limit(480s)
  page = first_picture()
  (world, now) = (page.twin.world, page.twin.world.time())
  glint = world.curtain.catches.last_where(
    mark => world.shoals.nearest(mark.at, 1.5) is none and is_clear_of_birds(mark.at, world)
  ) else panic("the fish move on")
  expect page.shows(glint.at - vec2(0, (now - glint.born) * 0.025), 0.3, is_golden)

  for number, bird in world.colony.birds {
    at = world.colony.place(number)
    if at.y > 0 or world.shoals.stock.beaks[number] < 3 or bird.facing.abs() < 1 { continue }
    if page.shows(at + vec2(bird.facing * 1.45, -0.6), 0.4, is_yellow) { return }
  }

  panic("no full beak was drawn")
}

// A splash whose drops are near the top of their flight, and have no white bird or ice beside them.
fn lone_splash(world: World) -> Mark? {
  birds = List.filled_by(world.colony.birds.size, bird => world.colony.place(bird))
  world.curtain.splashes.first_where(
    mark => 0.3 < world.time() - mark.born < 0.5
      and birds.all(bird => bird.y > 2.2 or (bird - mark.at).length() > 4)
      and [mark.at.x - 2, mark.at.x + 2].all(x => world.colony.sea.ice.is_open(across_at(x)))
  )
}

test "a bird that dives throws spray into the air" {
  set_time_limit(480s)
  var page = visit(960, 600)
  page.run_until(stage => lone_splash(stage.world) is not none)
  world = page.twin.world
  splash = lone_splash(world) else panic("it stopped at a splash")

  // Each drop is thrown to a height of its own. This looks for any, above the foam on the wave.
  wave = Scene(world.time(), page.twin.view(), 1, world.width).wave(splash.at.x)
  expect any step in -5..=5 {
    page.shows(vec2(splash.at.x + F32(step) / 5, wave - 1), 0.45, is_spray)
  }
}

// The places that birds passed between one and two seconds ago, where nothing else is drawn.
fn recent_tracks(world: World) -> List<Strand> {
  world.curtain.strands.filter(
    strand => 1 < world.time() - strand.born < 2
      and strand.to.y > 5
      and is_in_clear_water(strand.to, world)
  )
}

fn is_busy_night(world: World) -> Bool {
  day.daylight(world.time()) == 0 and recent_tracks(world).size >= 100
}

test "night comes, and the tracks still show in it" {
  set_time_limit(480s)
  var page = first_picture()
  by_day = brightness(page.color(vec2(110, -19)))
  page.press(:hurry)
  page.run_until(stage => is_busy_night(stage.world))
  expect brightness(page.color(vec2(110, -19))) < by_day * 2 / 3

  // A track shimmers, and is fainter in the deep, so at any moment a few stretches are dull.
  places = recent_tracks(page.twin.world).map(strand => strand.to)
  expect places.count(place => page.shows(place, 0.3, color => color.g > 85)) * 12
    > places.size * 11
  expect places.all(place => place.y > 30 or page.shows(place, 0.3, color => color.g > 70))

  // No bird goes beyond the side, so this is the brightest water with no track in it.
  expect not page.shows(vec2(-5, 5), 0.3, color => color.g > 70)
}

test "a floe is white above the water and turquoise below, and shades the sea under it" {
  set_time_limit(480s)
  page = first_picture()
  floe = page.twin.world.colony.sea.ice.floes[0]
  (left, right) = (meters(floe.left), meters(floe.right))
  for x in [left + 2, right - 2] { expect is_ice(page.color(vec2(x, 1))) }
  for x in [left - 1, right + 1] { expect not is_ice(page.color(vec2(x, 1))) }
  expect is_white(page.color(vec2((left + right) / 2, -1)))
  expect page.color(vec2((left + right) / 2, 6)).g < page.color(vec2(left - 6, 6)).g - 20
}

test "a school and a floe go where they are dragged" {
  set_time_limit(480s)
  var page = visit(960, 600)
  page.drag(page.twin.world.shoals.schools[0].center, vec2(30, 70))
  page.drag(vec2(100, 0), vec2(60, 0))
  page.click("Pause", :pause)
  page.draw_frame(after: 12 * 5)
  expect page.shows(vec2(30, 70), 5, is_golden)
  expect is_ice(page.color(vec2(60, 1))) and not is_ice(page.color(vec2(100, 1)))
}

test "ice that would strand a bird is only outlined, in red" {
  set_time_limit(480s)
  var page = visit(960, 600)
  warning = "The ice is waiting. It would strand the bird that's ringed in red."
  page.drag(vec2(8, 0), vec2(80, 0))
  page.draw_frame()
  expect page.shows(vec2(45, 3.4), 0.6, is_red) and not is_ice(page.color(vec2(45, 1)))
  expect page.tab.is_visible(warning)

  page.click("Pause", :pause)
  page.draw_frame(after: 15 * 5)
  expect not page.shows(vec2(45, 3.4), 0.6, is_red) and is_ice(page.color(vec2(45, 1)))
  expect not page.tab.is_visible(warning)
}

test "birds that a floe slides under stand on top of it" {
  set_time_limit(480s)
  var page = visit(960, 600)
  page.drag(vec2(8, 0), vec2(44, 0))
  page.run_until(stage => stage.world.colony.sea.ice.floes.size == 2)
  expect is_ice(page.color(vec2(26, 1)))
  expect any step in 0..64 { is_black(page.color(vec2(10 + F32(step) / 2, -2.5))) }
}

test "the same sea comes back after the browser has taken its GPU away" {
  set_time_limit(480s)
  var page = first_picture()
  page.drag(vec2(100, 0), vec2(60, 0))
  page.click("Pause", :pause)
  page.draw_frame(after: 12 * 5)
  page.tab.lose_gpu(1s)
  page.draw_frame(after: 3 * 5)
  expect is_ice(page.color(vec2(60, 1)))
}

test "a browser without WebGPU is told so" {
  tab = open_tab("/")
  wait(50ms)
  expect tab.is_visible("This page needs WebGPU.")
}
