import shading { vec2 }
import ../life/school { School }
import ../life/units { meters }
import ../rules/ice { Floe }
import ./acts { Act, Along, Percent, Point, Shape, expect_all_in_the_sea, perform }
import ./report { Report }

// Stages to start from

// A sea that has yet to run, and has no ice. `width` is in meters.
pub fn new_stage(width: F32, aspect: F32, seed: u32 = 1) -> Stage {
  Stage { world: World(width, seed: seed), aspect }
}

// This sea is 104 meters wide, and its floe reaches from 54.6 to 70.2.
pub fn square_stage() -> Stage { Stage(1) }

const laptop_window = vec2(1280, 720)

pub fn laptop_stage() -> Stage { Stage(laptop_window.x / laptop_window.y) }

// The page as it opens in that window, where the hint is 642 pixels down.
pub fn opened_page() -> Stage {
  Stage { ..laptop_stage(), layout: Layout { footer_top: 0.8914 } }
}

// For a test that sets the world up by hand, which only this module could otherwise do.
pub fn world_in(stage: Stage) -> edit World { stage.world }

// What the viewer does. Places are in meters.

pub fn point_of(stage: Stage, place: Vec2) -> Vec2 {
  (place - stage.view().top_left) / stage.view().size
}

pub fn press_at(edit stage: Stage, place: Vec2) { stage.handle(:press(point_of(stage, place))) }

pub fn move_to(edit stage: Stage, place: Vec2) { stage.handle(:move(point_of(stage, place))) }

pub fn swipe(edit stage: Stage, from: Vec2, to: Vec2) {
  press_at(edit stage, from)
  move_to(edit stage, to)
  stage.handle(:release)
}

pub fn tap_at(edit stage: Stage, place: Vec2) { swipe(edit stage, place, place) }

// These places are pixels in a laptop's window. The pointer moves in four steps, and then there's a
// frame.
pub fn drag_pixels(edit stage: Stage, from: (F32, F32), to: (F32, F32)) {
  (start, end) = (vec2(from.0, from.1) / laptop_window, vec2(to.0, to.1) / laptop_window)
  stage.handle(:press(start))
  for step in 1..=4 { stage.handle(:move(start.mix(end, F32(step) / 4))) }
  stage.handle(:release)
  tick(edit stage)
}

// No time passes between these presses.
pub fn press_key(edit stage: Stage, command: Command, times: Int = 1) {
  for _ in 0..times { stage.handle(:command(command)) }
}

// A tick follows each of these.
pub fn repeat_key(edit stage: Stage, command: Command, times: Int) {
  for _ in 0..times {
    press_key(edit stage, command)
    tick(edit stage)
  }
}

pub fn tick(edit stage: Stage) { stage.advance(1.0 / 60.0) }

// Gives any bird that's in the way the time to come up.
pub fn let_ice_settle(edit stage: Stage) {
  for _ in 0..30 * 60 {
    tick(edit stage)
    if stage.world.pack.slabs.all(slab => slab.is_settled()) { return }
  }
}

// What a test looks at

pub fn wanted_floes(stage: Stage) -> List<Floe> { stage.world.pack.slabs.map(slab => slab.wanted) }

// The floes that are on the sea, from left to right, each by its two ends in meters.
pub fn placed_floes(stage: Stage) -> List<(F32, F32)> {
  stage.world.colony.sea.ice.floes
    .sorted_by(floe => floe.left)
    .map(floe => (meters(floe.left), meters(floe.right)))
}

// Whether the sea has just these floes, with each end within a meter of its place.
pub fn has_floes(stage: Stage, expected: [(F32, F32)]) -> Bool {
  floes = placed_floes(stage)
  floes.size == expected.size and every k, floe in floes {
    (floe.0 - expected[k].0).abs() < 1 and (floe.1 - expected[k].1).abs() < 1
  }
}

pub fn offers_ice_back(stage: Stage) -> Bool { Report.about(stage).has_melted_ice }

pub fn middle_of(school: School) -> Vec2 {
  vec2(school.fish.sum(fish => fish.at.x), school.fish.sum(fish => fish.at.y))
    / F32(school.fish.size)
}

pub fn have_same_life(one: Stage, other: Stage) -> Bool {
  one.world.colony.sea.divers == other.world.colony.sea.divers
    and one.world.colony.birds == other.world.colony.birds
    and one.world.shoals == other.world.shoals
}

test "a floe slides by its middle, and stretches by either end" {
  var stage = square_stage()
  swipe(edit stage, vec2(60, 0), vec2(40, 20))
  expect wanted_floes(stage) == [Floe { left: 3460, right: 5020 }]

  stage.advance(15.0)
  swipe(edit stage, vec2(51, 1), vec2(61, 1))
  expect wanted_floes(stage) == [Floe { left: 3460, right: 6020 }]

  stage.advance(15.0)
  swipe(edit stage, vec2(34, -1), vec2(24, -1))
  expect wanted_floes(stage) == [Floe { left: 2460, right: 6020 }]
}

test "dragging along open water freezes it, but a tap or a drag in the deep does nothing" {
  var stage = square_stage()
  swipe(edit stage, vec2(20, 0), vec2(20.5, 0))
  swipe(edit stage, vec2(20, 80), vec2(40, 80))
  expect wanted_floes(stage).size == 1

  swipe(edit stage, vec2(40, 0), vec2(15, 0))
  expect wanted_floes(stage)[1] == Floe { left: 1500, right: 4000 }
}

test "a quick drag from open water across a floe freezes the water where it began" {
  var stage = square_stage()
  swipe(edit stage, vec2(40, 0), vec2(100, 0))
  expect wanted_floes(stage)[1] == Floe { left: 4000, right: 4860 }
}

test "a small change to the window keeps the sea, and turning a phone makes a new one" {
  var stage = square_stage()
  stage.resize(1.3)
  expect stage.world.width == 104
  press_key(edit stage, :pause)
  stage.resize(2)
  expect stage.world.width == 208 and stage.is_paused
  stage.resize(0.1)
  expect stage.world.width == 60
  stage.resize(100)
  expect stage.world.width == 236
}

test "turning a phone leaves Hurry and Plans on" {
  var stage = Stage(0.5)
  for command in [Command.hurry, :plans] { press_key(edit stage, command) }
  stage.resize(2)
  expect stage.world.width == 208 and stage.is_fast and stage.shows_plans
}

test "a pause stops the birds but not the ice, and hurrying runs four times as fast" {
  var stage = square_stage()
  (start, birds) = (stage.world.ticks, copy stage.world.colony.sea.divers)
  press_key(edit stage, :pause)
  press_key(edit stage, :melt_ice)
  press_key(edit stage, :add_ice)
  stage.advance(1.0)
  expect stage.world.ticks == start and stage.world.colony.sea.divers == birds
  expect stage.world.pack.slabs[0].is_settled() or stage.world.pack.slabs[0].waits_for is not none

  press_key(edit stage, :pause)
  stage.advance(1.0)
  press_key(edit stage, :hurry)
  stage.advance(1.0)
  expect stage.world.ticks == start + 60 + 240
}

test "the arrow keys move all the fish and all the ice" {
  var stage = square_stage()
  depths = stage.world.shoals.schools.map(school => school.center.y)
  for command in [Command.fish_down, :fish_down, :fish_up, :ice_left, :ice_left, :ice_right] {
    press_key(edit stage, command)
  }

  for k, school in stage.world.shoals.schools {
    expect (school.center.y - depths[k] - 6).abs() < 0.01
  }

  expect wanted_floes(stage) == [Floe { left: 4860, right: 6420 }]
}

test "in any window, whatever the viewer does, all stays in the sea and the page can report it" (
  shape: Shape,
  seed: u32,
  acts: List<Act>,
) {
  set_time_limit(480s)
  aspect = F32(shape) / 10
  var stage = new_stage(camera.sea_width_for(aspect), aspect, seed: seed)

  // The acts are first done to a new sea with no frames between them, and then to a busy one.
  var hasty = copy stage
  for act in acts { perform(edit hasty, act) }

  stage.advance(8.0)
  for act in acts {
    perform(edit stage, act)
    stage.advance(0.25)
    expect_all_in_the_sea(stage)
    expect (Report.about(stage).followed is none) == (stage.followed is none)
  }
}

test "a drag along the surface leaves the same ice, whatever way the pointer took to its end" (
  floes: List<u8>,
  from: u8,
  by_way_of: List<Percent>,
  to: Percent,
) {
  var start = new_stage(236, 2.3)
  for x in floes { _ = start.world.pack.freeze(Int(x) * 100, 800) }
  start.world.move_ice()

  // Both drags first go far enough to be drags, one of them in a leap and the other by a step.
  var quick = copy start, slow = copy start
  place = vec2(F32(from), 0)
  press_at(edit quick, place)
  move_to(edit quick, place + vec2(if from < 118 { 90 } else { -90 }, 0))
  press_at(edit slow, place)
  move_to(edit slow, place + vec2(4, 0))
  for x in by_way_of { perform(edit slow, :move(Point { x: x, y: 20 })) }

  perform(edit quick, :move(Point { x: to, y: 20 }))
  perform(edit slow, :move(Point { x: to, y: 20 }))

  // From within 6 meters of a side or a floe, just one of them may have reached water to freeze.
  x = Int(from) * 100
  is_free =
    600 < x < 23_000 and not wanted_floes(start).any(floe => overlaps(floe, x - 601, x + 601))
  if is_free or wanted_floes(quick).size == wanted_floes(slow).size {
    expect wanted_floes(quick) == wanted_floes(slow)
  }
}

// A laptop's sea, with floes 20 meters wide that are frozen in this order, by their left ends.
fn stage_with_floes(lefts: [Int]) -> Stage {
  var stage = laptop_stage()
  press_key(edit stage, :melt_ice)
  for left in lefts { _ = stage.world.pack.freeze(left * 100 + 1000, 2000) }
  let_ice_settle(edit stage)
  stage
}

test "one press of an arrow moves a whole row of floes, whichever was frozen first" {
  var stage = stage_with_floes(each([40, 66, 92], [92, 66, 40], [66, 92, 40]))
  press_key(edit stage, :ice_left)
  let_ice_settle(edit stage)
  expect placed_floes(stage) == [(34, 54), (60, 80), (86, 106)]
}

test "three presses within a tick add up" {
  var stage = stage_with_floes([40, 66, 92])
  press_key(edit stage, :ice_right, times: 3)
  let_ice_settle(edit stage)
  expect placed_floes(stage) == [(58, 78), (84, 104), (110, 130)]
}

test "a floe stops 6 meters from the side, or from where the floe ahead of it stops" {
  var stage = stage_with_floes([8, 36, 70])
  for last in [F32(64), 58, 58] {
    press_key(edit stage, :ice_left)
    let_ice_settle(edit stage)
    expect placed_floes(stage) == [(6, 26), (32, 52), (last, last + 20)]
  }
}

// The row is at 40, 66 and 92 meters, and is paused with a diver just off its left end.
fn row_beside_diver() -> (Stage, Int) {
  var stage = stage_with_floes([40, 66, 92])
  for _ in 0..120 * 60 {
    tick(edit stage)
    near = stage.world.colony.sea.divers.find_where(
      diver => 0 < diver.spot.depth < 300 and 3500 < diver.spot.x < 3900
    )
    if near is some(bird) {
      press_key(edit stage, :pause)
      return (stage, bird)
    }
  }

  panic("no bird dived beside the row")
}

test "a row waits behind a floe that waits for a bird, and then finishes with no further press" {
  (paused, bird) = row_beside_diver()
  var stage = paused
  press_key(edit stage, :ice_left)
  stage.advance(2.0)
  floes = stage.world.colony.sea.ice.floes
  waits = stage.world.pack.slabs.map(slab => slab.waits_for)
  expect waits[0] == bird and waits[1] is none
  expect 0 <= floes[0].left - stage.world.colony.sea.divers[bird].spot.x < 55
  expect floes[1].left == floes[0].right + 600

  // The last floe may have a bird of its own to wait for.
  gap = floes[2].left - floes[1].right
  expect if waits[2] is none { gap == 600 } else { gap >= 600 }

  press_key(edit stage, :pause)
  let_ice_settle(edit stage)
  expect placed_floes(stage) == [(34, 54), (60, 80), (86, 106)]
}

test "a floe that's dragged stops at its neighbor, and doesn't push it" {
  var stage = stage_with_floes([40, 66, 92])
  swipe(edit stage, vec2(76, 0), vec2(66, 0))
  let_ice_settle(edit stage)
  expect placed_floes(stage) == [(40, 60), (66, 86), (92, 112)]
}

fn Stage.rough_widths(self) -> List<F32> {
  placed_floes(self).map(((left, right)) => (right - left).round())
}

test "a drag along water that a waiting floe has still to cross makes no ice" {
  var stage = opened_page()
  drag_pixels(edit stage, (750, 146), (250, 146))
  stage.advance(1.0)
  expect has_floes(stage, [(89, 117)]) and stage.world.pack.slabs[0].waits_for is not none

  drag_pixels(edit stage, (490, 146), (570, 146))
  stage.advance(25.0)
  expect has_floes(stage, [(15, 43)])
}

test "a drag that starts on a red outline makes no new floe" {
  var stage = opened_page()
  drag_pixels(edit stage, (750, 146), (400, 146))
  stage.advance(1.0)
  expect stage.world.pack.slabs[0].waits_for is not none

  drag_pixels(edit stage, (400, 146), (each(460, 100), 146))
  stage.advance(25.0)
  expect stage.rough_widths() == [28]
}

test "a drag beyond the pole makes no ice and forgets none, but one that comes into the sea does" {
  var stage = opened_page()
  for command in [Command.pause, :melt_ice] { press_key(edit stage, command) }
  drag_pixels(edit stage, (20, 146), (55, 146))
  expect wanted_floes(stage).is_empty() and offers_ice_back(stage)

  drag_pixels(edit stage, (20, 146), (264, 146))
  expect wanted_floes(stage).map(floe => (floe.left, floe.right / 100)) == [(600, 30)]
  expect not offers_ice_back(stage)
}

type IceAct = Act where it is :freeze(_) | :slide(..) | :slide_all(_) | :wait(_)

// The acts are done in a pause, so that a diver can hold a floe up. None stands for a press of M.
fn stage_after_ice_acts(acts: [IceAct?]) -> Stage {
  var stage = new_stage(104, 1)
  _ = stage.world.pack.freeze(5000, 1400)
  stage.advance(5.0)
  press_key(edit stage, :pause)
  for act in acts {
    if act is some(on_ice) { perform(edit stage, on_ice) } else { press_key(edit stage, :melt_ice) }
    tick(edit stage)
  }

  stage
}

fn overlaps(floe: Floe, low: Int, high: Int) -> Bool { floe.left < high and low < floe.right }

test "whatever the ice is doing, a drag freezes free water that it went along, and no other" (
  acts: List<IceAct?>,
  drags: [(Along, Along); 20],
) {
  set_time_limit(120s)
  before = stage_after_ice_acts(acts)
  slabs = before.world.pack.slabs
  for (from, to) in drags {
    var stage = copy before
    swipe(edit stage, vec2(F32(from), 0), vec2(F32(to), 0))
    (low, high) = (min(from, to) * 100, max(from, to) * 100)
    if wanted_floes(stage)[slabs.size..] is [floe] {
      expect overlaps(floe, low, high)
      expect not slabs.any(slab => overlaps(slab.sweep(), floe.left, floe.right))
      expect not slabs.any(slab => slab.wanted.left <= from * 100 <= slab.wanted.right)
    } else {
      expect wanted_floes(stage).size == slabs.size
      expect stage.world.pack.melted == before.world.pack.melted

      // It didn't begin with 8 meters of water that are 6 from the sides and from any ice.
      start = if from < to { low } else { high - 800 }
      expect high - low < 800
        or not 600 <= start <= 9000
        or slabs.any(slab => overlaps(slab.sweep(), start - 600, start + 1400))
    }
  }
}

test "a floe's path is frozen by a drag that's held until it has gone by, and so is water beyond it" {
  var stage = opened_page()
  drag_pixels(edit stage, (750, 146), (400, 146))
  stage.advance(1.0)
  (from, to, floes) = each((85, 15, [(15, 33.5), (39.5, 67)]), (75, 85, [(39.5, 67), (75, 85)]))
  press_at(edit stage, vec2(F32(from), 0))
  move_to(edit stage, vec2(F32(to), 0))
  for _ in 0..250 { stage.advance(0.1) }
  expect has_floes(stage, floes.map(((left, right)) => (F32(left), F32(right))))
}

// Two floes are paused on their way to the right, and each is waiting for a bird.
fn page_with_waiting_row() -> Stage {
  var stage = opened_page()
  stage.advance(1.2)
  for command in [Command.pause, :add_ice] { press_key(edit stage, command) }
  tick(edit stage)
  press_key(edit stage, :ice_right, times: 10)
  stage.advance(2.0)
  stage
}

test "a floe that's pulled wider while its row is waiting ends up wider, and the other goes on" {
  var stage = page_with_waiting_row()
  expect stage.world.pack.slabs.all(slab => slab.waits_for is not none)
  expect (placed_floes(stage)[1].0 - 101).abs() < 1 and (placed_floes(stage)[1].1 - 129).abs() < 1

  drag_pixels(edit stage, (858, 146), (882, 146))
  press_key(edit stage, :pause)
  let_ice_settle(edit stage)
  expect stage.rough_widths() == [24, 32]
  expect has_floes(stage, [(96.5, 120.5), (126.5, 158.5)])
}

// In meters. The pointer first goes `wobble` the wrong way, and an arrow may be pressed on the way.
type Distance = Int where 2 <= it <= 40
data Pull { slab: u8, is_right: Bool, distance: Distance, wobble: Distance?, arrow: Bool? }

test "whatever the ice is doing, a floe that's pulled outward is no narrower, and grows if it can" (
  row: [Along; 2],
  acts: List<IceAct?>,
  arrows: i8,
  pulls: [Pull; 20],
) {
  set_time_limit(120s)
  freezes: List<IceAct?> = [:freeze(row[0]), :freeze(row[1])]
  slide: IceAct? = :slide_all(arrows)
  before = stage_after_ice_acts(freezes + acts + [slide])
  slabs = before.world.pack.slabs
  for pull in pulls.filter(_ => not slabs.is_empty()) {
    number = pull.slab % slabs.size
    seen = slabs[number].placed else continue
    (end, way) = if pull.is_right { (seen.right, 1) } else { (seen.left, -1) }
    point_at = [0, -(pull.wobble else 0), pull.distance].map(
      outward => point_of(before, vec2(meters(end + way * outward * 100), 0))
    )

    var stage = copy before
    for input in [Input.press(point_at[0]), :move(point_at[1]), :move(point_at[2])] {
      stage.handle(input)
    }

    if pull.arrow is some(is_left) {
      press_key(edit stage, if is_left { :ice_left } else { :ice_right })
    }

    tick(edit stage)
    floe = wanted_floes(stage)[number]
    growth = floe.width() - seen.width()
    expect 0 <= growth <= pull.distance * 100

    // There's room beyond that end, both where the floe is and where it was going.
    has_room = [seen, slabs[number].wanted].all(place => {
      from = if pull.is_right { place.right } else { place.left - pull.distance * 100 - 600 }
      to = from + pull.distance * 100 + 600
      0 <= from
        and to <= 10_400
        and every k, other in slabs { k == number or not overlaps(other.sweep(), from, to) }
    })

    if has_room and pull.arrow is none { expect growth == pull.distance * 100 }
  }
}

test "a floe in a waiting row slides on to make room at its back end" {
  var stage = page_with_waiting_row()
  swipe(edit stage, vec2(101, 0), vec2(97, 0))
  press_key(edit stage, :pause)
  let_ice_settle(edit stage)
  expect has_floes(stage, [(96.5, 120.5), (126.5, 158.5)])
}

test "a floe in the middle of a waiting row has no room to grow, and keeps its width" {
  var stage = row_beside_diver().0
  press_key(edit stage, :ice_left)
  stage.advance(2.0)
  (end, way) = each((placed_floes(stage)[1].0, F32(-1)), (placed_floes(stage)[1].1, F32(1)))
  swipe(edit stage, vec2(end, 0), vec2(end + way * 4, 0))
  press_key(edit stage, :pause)
  let_ice_settle(edit stage)
  expect placed_floes(stage) == [(34, 54), (60, 80), (86, 106)]
}

test "a floe that's pulled on its way stops there, if no other has been sent after it" {
  var stage = opened_page()
  drag_pixels(edit stage, (750, 146), (250, 146))
  stage.advance(1.0)
  swipe(edit stage, vec2(117, 0), vec2(121, 0))
  let_ice_settle(edit stage)
  expect has_floes(stage, [(89, 121)])
}
