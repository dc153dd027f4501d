// The helpers that the viewer's tests share, and the tests of the stage as a whole. Each subject
// has its own file: schools, floes, melting, following and chicks. acts.tests plays a random
// viewer.
import shading { vec2 }
import ../life/school { School }
import ../life/units { meters }
import ../rules/ice { Floe }
import ./acts { Act, Shape, expect_all_in_the_sea, perform }
import ./report { Report }

// Stages to start from

// A sea that has yet to run, and has no ice. `width` is in meters.
pub fn new_stage(width: F32, aspect: F32, seed: u32 = 1) -> Stage {
  Stage { world: World(width, seed: seed), aspect }
}

// This sea is 104 meters wide, and its floe reaches from 54.6 to 70.2.
pub fn square_stage() -> Stage { Stage(1) }

const laptop_window = vec2(1280, 720)

pub fn laptop_stage() -> Stage { Stage(laptop_window.x / laptop_window.y) }

// The page as it opens in that window, where the hint is 642 pixels down.
pub fn opened_page() -> Stage {
  Stage { ..laptop_stage(), layout: Layout { footer_top: 0.8914 } }
}

// For a test that sets the world up by hand, which only this module could otherwise do.
pub fn world_in(stage: Stage) -> edit World { stage.world }

// What the viewer does. Places are in meters.

pub fn point_of(stage: Stage, place: Vec2) -> Vec2 {
  (place - stage.view().top_left) / stage.view().size
}

pub fn press_at(edit stage: Stage, place: Vec2) { stage.handle(:press(point_of(stage, place))) }

pub fn move_to(edit stage: Stage, place: Vec2) { stage.handle(:move(point_of(stage, place))) }

pub fn swipe(edit stage: Stage, from: Vec2, to: Vec2) {
  press_at(edit stage, from)
  move_to(edit stage, to)
  stage.handle(:release)
}

pub fn tap_at(edit stage: Stage, place: Vec2) { swipe(edit stage, place, place) }

// These places are pixels in a laptop's window. The pointer moves in four steps, and then there's a
// frame.
pub fn drag_pixels(edit stage: Stage, from: (F32, F32), to: (F32, F32)) {
  (start, end) = (vec2(from.0, from.1) / laptop_window, vec2(to.0, to.1) / laptop_window)
  stage.handle(:press(start))
  for step in 1..=4 { stage.handle(:move(start.mix(end, F32(step) / 4))) }
  stage.handle(:release)
  tick(edit stage)
}

// No time passes between these presses.
pub fn press_key(edit stage: Stage, command: Command, times: Int = 1) {
  for _ in 0..times { stage.handle(:command(command)) }
}

// A tick follows each of these.
pub fn repeat_key(edit stage: Stage, command: Command, times: Int) {
  for _ in 0..times {
    press_key(edit stage, command)
    tick(edit stage)
  }
}

pub fn tick(edit stage: Stage) { stage.advance(1.0 / 60.0) }

// Gives any bird that's in the way the time to come up.
pub fn let_ice_settle(edit stage: Stage) {
  for _ in 0..30 * 60 {
    tick(edit stage)
    if stage.world.pack.slabs.all(slab => slab.is_settled()) { return }
  }
}

// What a test looks at

pub fn wanted_floes(stage: Stage) -> List<Floe> { stage.world.pack.slabs.map(slab => slab.wanted) }

// The floes that are on the sea, from left to right, each by its two ends in meters.
pub fn placed_floes(stage: Stage) -> List<(F32, F32)> {
  stage.world.colony.sea.ice.floes
    .sorted_by(floe => floe.left)
    .map(floe => (meters(floe.left), meters(floe.right)))
}

// Whether the sea has just these floes, with each end within a meter of its place.
pub fn has_floes(stage: Stage, expected: [(F32, F32)]) -> Bool {
  floes = placed_floes(stage)
  floes.size == expected.size and every k, floe in floes {
    (floe.0 - expected[k].0).abs() < 1 and (floe.1 - expected[k].1).abs() < 1
  }
}

pub fn offers_ice_back(stage: Stage) -> Bool { Report.about(stage).has_melted_ice }

pub fn middle_of(school: School) -> Vec2 {
  vec2(school.fish.sum(fish => fish.at.x), school.fish.sum(fish => fish.at.y))
    / F32(school.fish.size)
}

pub fn have_same_life(one: Stage, other: Stage) -> Bool {
  one.world.colony.sea.divers == other.world.colony.sea.divers
    and one.world.colony.birds == other.world.colony.birds
    and one.world.shoals == other.world.shoals
}

// The window, the pace and the keys

test "a small change to the window keeps the sea, and turning a phone makes a new one" {
  var stage = square_stage()
  stage.resize(1.3)
  expect stage.world.width == 104
  press_key(edit stage, :pause)
  stage.resize(2)
  expect stage.world.width == 208 and stage.is_paused
  stage.resize(0.1)
  expect stage.world.width == 60
  stage.resize(100)
  expect stage.world.width == 236
}

test "turning a phone leaves Hurry and Plans on" {
  var stage = Stage(0.5)
  for command in [Command.hurry, :plans] { press_key(edit stage, command) }
  stage.resize(2)
  expect stage.world.width == 208 and stage.is_fast and stage.shows_plans
}

test "a pause stops the birds but not the ice, and hurrying runs four times as fast" {
  var stage = square_stage()
  (start, birds) = (stage.world.ticks, copy stage.world.colony.sea.divers)
  press_key(edit stage, :pause)
  press_key(edit stage, :melt_or_bring_back)
  press_key(edit stage, :add_ice)
  stage.advance(1.0)
  expect stage.world.ticks == start and stage.world.colony.sea.divers == birds
  expect stage.world.pack.slabs[0].is_settled() or stage.world.pack.slabs[0].waits_for is not none

  press_key(edit stage, :pause)
  stage.advance(1.0)
  press_key(edit stage, :hurry)
  stage.advance(1.0)
  expect stage.world.ticks == start + 60 + 240
}

test "the arrow keys move all the fish and all the ice" {
  var stage = square_stage()
  depths = stage.world.shoals.schools.map(school => school.center.y)
  for command in [Command.fish_down, :fish_down, :fish_up, :ice_left, :ice_left, :ice_right] {
    press_key(edit stage, command)
  }

  for k, school in stage.world.shoals.schools {
    expect (school.center.y - depths[k] - 6).abs() < 0.01
  }

  expect wanted_floes(stage) == [Floe { left: 4860, right: 6420 }]
}

test "in any window, whatever the viewer does, all stays in the sea and the page can report it" (
  shape: Shape,
  seed: u32,
  acts: List<Act>,
) {
  set_time_limit(480s)
  aspect = F32(shape) / 10
  var stage = new_stage(camera.sea_width_for(aspect), aspect, seed: seed)

  // The acts are first done to a new sea with no frames between them, and then to a busy one.
  var hasty = copy stage
  for act in acts { perform(edit hasty, act) }

  stage.advance(8.0)
  for act in acts {
    perform(edit stage, act)
    stage.advance(0.25)
    expect_all_in_the_sea(stage)
    expect (Report.about(stage).followed is none) == (stage.followed is none)
  }
}
