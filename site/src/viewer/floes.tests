// Tests of sliding floes, pulling their ends, and freezing new ones.
import shading { vec2 }
import ../life/units { meters }
import ../rules/ice { Floe }
import ./acts { Act, Along, Percent, Point, perform }
import ./command { Command }
import ./stage {
  Input, Stage, drag_pixels, has_floes, laptop_stage, let_ice_settle, move_to, new_stage,
  offers_ice_back, opened_page, placed_floes, point_of, press_at, press_key, square_stage, swipe,
  tick, wanted_floes, world_in,
}

// Seas to start from, and what to look at

// A laptop's sea, with floes 20 meters wide that are frozen in this order, by their left ends.
fn stage_with_floes(lefts: [Int]) -> Stage {
  var stage = laptop_stage()
  press_key(edit stage, :melt_or_bring_back)
  for left in lefts {
    _ = world_in(edit stage).pack.freeze(left * 100 + 1000, 2000)
  }

  let_ice_settle(edit stage)
  stage
}

// The row is at 40, 66 and 92 meters, and is paused with a diver just off its left end.
fn row_beside_diver() -> (Stage, Int) {
  var stage = stage_with_floes([40, 66, 92])
  for _ in 0..120 * 60 {
    tick(edit stage)
    near = stage.world.colony.sea.divers.find_where(
      diver => 0 < diver.spot.depth < 300 and 3500 < diver.spot.x < 3900
    )
    if near is some(bird) {
      press_key(edit stage, :pause)
      return (stage, bird)
    }
  }

  panic("no bird dived beside the row")
}

// Two floes are paused on their way to the right, and each is waiting for a bird.
fn page_with_waiting_row() -> Stage {
  var stage = opened_page()
  stage.advance(1.2)
  for command in [Command.pause, :add_ice] { press_key(edit stage, command) }
  tick(edit stage)
  press_key(edit stage, :ice_right, times: 10)
  stage.advance(2.0)
  stage
}

type IceAct = Act where it is :freeze(_) | :slide(..) | :slide_all(_) | :wait(_)

// The acts are done in a pause, so that a diver can hold a floe up. None stands for a press of M.
fn stage_after_ice_acts(acts: [IceAct?]) -> Stage {
  var stage = new_stage(104, 1)
  _ = world_in(edit stage).pack.freeze(5000, 1400)
  stage.advance(5.0)
  press_key(edit stage, :pause)
  for act in acts {
    if act is some(on_ice) {
      perform(edit stage, on_ice)
    } else {
      press_key(edit stage, :melt_or_bring_back)
    }

    tick(edit stage)
  }

  stage
}

fn Stage.rough_widths(self) -> List<F32> {
  placed_floes(self).map(((left, right)) => (right - left).round())
}

fn overlaps(floe: Floe, low: Int, high: Int) -> Bool { floe.left < high and low < floe.right }

// Sliding a floe, or all of them

test "a floe slides by its middle, and stretches by either end" {
  var stage = square_stage()
  swipe(edit stage, vec2(60, 0), vec2(40, 20))
  expect wanted_floes(stage) == [Floe { left: 3460, right: 5020 }]

  stage.advance(15.0)
  swipe(edit stage, vec2(51, 1), vec2(61, 1))
  expect wanted_floes(stage) == [Floe { left: 3460, right: 6020 }]

  stage.advance(15.0)
  swipe(edit stage, vec2(34, -1), vec2(24, -1))
  expect wanted_floes(stage) == [Floe { left: 2460, right: 6020 }]
}

test "a floe that's dragged stops at its neighbor, and doesn't push it" {
  var stage = stage_with_floes([40, 66, 92])
  swipe(edit stage, vec2(76, 0), vec2(66, 0))
  let_ice_settle(edit stage)
  expect placed_floes(stage) == [(40, 60), (66, 86), (92, 112)]
}

test "a drag that starts on a red outline makes no new floe" {
  var stage = opened_page()
  drag_pixels(edit stage, (750, 146), (400, 146))
  stage.advance(1.0)
  expect stage.world.pack.slabs[0].waits_for is not none

  drag_pixels(edit stage, (400, 146), (each(460, 100), 146))
  stage.advance(25.0)
  expect stage.rough_widths() == [28]
}

test "a waiting floe is slid by its outline, and stretched by the outline's end" {
  var stage = opened_page()
  drag_pixels(edit stage, (750, 146), (400, 146))
  stage.advance(1.0)
  expect stage.world.pack.slabs[0].waits_for is not none

  (from, to, left, right) = each((400, 460, 49, 77), (318, 258, 29, 67))
  drag_pixels(edit stage, (F32(from), 146), (F32(to), 146))
  stage.advance(25.0)
  expect has_floes(stage, [(F32(left), F32(right))])
}

test "one press of an arrow moves a whole row of floes, whichever was frozen first" {
  var stage = stage_with_floes(each([40, 66, 92], [92, 66, 40], [66, 92, 40]))
  press_key(edit stage, :ice_left)
  let_ice_settle(edit stage)
  expect placed_floes(stage) == [(34, 54), (60, 80), (86, 106)]
}

test "three presses within a tick add up" {
  var stage = stage_with_floes([40, 66, 92])
  press_key(edit stage, :ice_right, times: 3)
  let_ice_settle(edit stage)
  expect placed_floes(stage) == [(58, 78), (84, 104), (110, 130)]
}

test "a floe stops 6 meters from the side, or from where the floe ahead of it stops" {
  var stage = stage_with_floes([8, 36, 70])
  for last in [F32(64), 58, 58] {
    press_key(edit stage, :ice_left)
    let_ice_settle(edit stage)
    expect placed_floes(stage) == [(6, 26), (32, 52), (last, last + 20)]
  }
}

test "a row waits behind a floe that waits for a bird, and then finishes with no further press" {
  (paused, bird) = row_beside_diver()
  var stage = paused
  press_key(edit stage, :ice_left)
  stage.advance(2.0)
  floes = stage.world.colony.sea.ice.floes
  waits = stage.world.pack.slabs.map(slab => slab.waits_for)
  expect waits[0] == bird and waits[1] is none
  expect 0 <= floes[0].left - stage.world.colony.sea.divers[bird].spot.x < 55
  expect floes[1].left == floes[0].right + 600

  // The last floe may have a bird of its own to wait for.
  gap = floes[2].left - floes[1].right
  expect if waits[2] is none { gap == 600 } else { gap >= 600 }

  press_key(edit stage, :pause)
  let_ice_settle(edit stage)
  expect placed_floes(stage) == [(34, 54), (60, 80), (86, 106)]
}

// Pulling an end

test "an end that's pushed inward leaves 8 meters of floe" {
  var stage = opened_page()
  drag_pixels(edit stage, (836, 146), (700, 146))
  stage.advance(25.0)
  expect has_floes(stage, [(97, 105)]) and wanted_floes(stage)[0].width() == 800
}

test "an end that's pushed past the other puts the floe on that side" {
  var stage = opened_page()
  drag_pixels(edit stage, (836, 146), (564, 146))
  stage.advance(25.0)
  expect has_floes(stage, [(80, 97)])
}

test "a floe that's pulled on its way stops there, if no other has been sent after it" {
  var stage = opened_page()
  drag_pixels(edit stage, (750, 146), (250, 146))
  stage.advance(1.0)
  swipe(edit stage, vec2(117, 0), vec2(121, 0))
  let_ice_settle(edit stage)
  expect has_floes(stage, [(89, 121)])
}

test "a floe that's pulled wider while its row is waiting ends up wider, and the other goes on" {
  var stage = page_with_waiting_row()
  expect stage.world.pack.slabs.all(slab => slab.waits_for is not none)
  expect (placed_floes(stage)[1].0 - 101).abs() < 1 and (placed_floes(stage)[1].1 - 129).abs() < 1

  drag_pixels(edit stage, (858, 146), (882, 146))
  press_key(edit stage, :pause)
  let_ice_settle(edit stage)
  expect stage.rough_widths() == [24, 32]
  expect has_floes(stage, [(96.5, 120.5), (126.5, 158.5)])
}

test "a floe in a waiting row slides on to make room at its back end" {
  var stage = page_with_waiting_row()
  swipe(edit stage, vec2(101, 0), vec2(97, 0))
  press_key(edit stage, :pause)
  let_ice_settle(edit stage)
  expect has_floes(stage, [(96.5, 120.5), (126.5, 158.5)])
}

test "a floe in the middle of a waiting row has no room to grow, and keeps its width" {
  var stage = row_beside_diver().0
  press_key(edit stage, :ice_left)
  stage.advance(2.0)
  (end, way) = each((placed_floes(stage)[1].0, F32(-1)), (placed_floes(stage)[1].1, F32(1)))
  swipe(edit stage, vec2(end, 0), vec2(end + way * 4, 0))
  press_key(edit stage, :pause)
  let_ice_settle(edit stage)
  expect placed_floes(stage) == [(34, 54), (60, 80), (86, 106)]
}

// In meters. The pointer first goes `wobble` the wrong way, and an arrow may be pressed on the way.
type Distance = Int where 2 <= it <= 40
data Pull { slab: u8, is_right: Bool, distance: Distance, wobble: Distance?, arrow: Bool? }

test "whatever the ice is doing, a floe that's pulled outward is no narrower, and grows if it can" (
  row: [Along; 2],
  acts: List<IceAct?>,
  arrows: i8,
  pulls: [Pull; 20],
) {
  set_time_limit(120s)
  freezes: List<IceAct?> = [:freeze(row[0]), :freeze(row[1])]
  slide: IceAct? = :slide_all(arrows)
  before = stage_after_ice_acts(freezes + acts + [slide])
  slabs = before.world.pack.slabs
  for pull in pulls.filter(_ => not slabs.is_empty()) {
    number = pull.slab % slabs.size
    seen = slabs[number].placed else continue
    (end, way) = if pull.is_right { (seen.right, 1) } else { (seen.left, -1) }
    point_at = [0, -(pull.wobble else 0), pull.distance].map(
      outward => point_of(before, vec2(meters(end + way * outward * 100), 0))
    )

    var stage = copy before
    for input in [Input.press(point_at[0]), :move(point_at[1]), :move(point_at[2])] {
      stage.handle(input)
    }

    if pull.arrow is some(is_left) {
      press_key(edit stage, if is_left { :ice_left } else { :ice_right })
    }

    tick(edit stage)
    floe = wanted_floes(stage)[number]
    growth = floe.width() - seen.width()
    expect 0 <= growth <= pull.distance * 100

    // There's room beyond that end, both where the floe is and where it was going.
    has_room = [seen, slabs[number].wanted].all(place => {
      from = if pull.is_right { place.right } else { place.left - pull.distance * 100 - 600 }
      to = from + pull.distance * 100 + 600
      0 <= from
        and to <= 10_400
        and every k, other in slabs { k == number or not overlaps(other.sweep(), from, to) }
    })

    if has_room and pull.arrow is none { expect growth == pull.distance * 100 }
  }
}

// Freezing open water

test "dragging along open water freezes it, but a tap or a drag in the deep does nothing" {
  var stage = square_stage()
  swipe(edit stage, vec2(20, 0), vec2(20.5, 0))
  swipe(edit stage, vec2(20, 80), vec2(40, 80))
  expect wanted_floes(stage).size == 1

  swipe(edit stage, vec2(40, 0), vec2(15, 0))
  expect wanted_floes(stage)[1] == Floe { left: 1500, right: 4000 }
}

test "a quick drag from open water across a floe freezes the water where it began" {
  var stage = square_stage()
  swipe(edit stage, vec2(40, 0), vec2(100, 0))
  expect wanted_floes(stage)[1] == Floe { left: 4000, right: 4860 }
}

test "a drag that starts 4 meters from a floe makes ice if it heads away, but not across it" {
  var stage = opened_page()
  drag_pixels(edit stage, (644, 146), (960, 146))
  stage.advance(25.0)
  expect has_floes(stage, [(97, 125)])

  drag_pixels(edit stage, (644, 146), (504, 146))
  stage.advance(25.0)
  expect has_floes(stage, [(70, 91), (97, 125)])
}

test "a drag beyond the pole makes no ice and forgets none, but one that comes into the sea does" {
  var stage = opened_page()
  for command in [Command.pause, :melt_or_bring_back] { press_key(edit stage, command) }
  drag_pixels(edit stage, (20, 146), (55, 146))
  expect wanted_floes(stage).is_empty() and offers_ice_back(stage)

  drag_pixels(edit stage, (20, 146), (264, 146))
  expect wanted_floes(stage).map(floe => (floe.left, floe.right / 100)) == [(600, 30)]
  expect not offers_ice_back(stage)
}

test "a drag along water that a waiting floe has still to cross makes no ice" {
  var stage = opened_page()
  drag_pixels(edit stage, (750, 146), (250, 146))
  stage.advance(1.0)
  expect has_floes(stage, [(89, 117)]) and stage.world.pack.slabs[0].waits_for is not none

  drag_pixels(edit stage, (490, 146), (570, 146))
  stage.advance(25.0)
  expect has_floes(stage, [(15, 43)])
}

test "a floe's path is frozen by a drag that's held until it has gone by, and so is water beyond it" {
  var stage = opened_page()
  drag_pixels(edit stage, (750, 146), (400, 146))
  stage.advance(1.0)
  (from, to, floes) = each((85, 15, [(15, 33.5), (39.5, 67)]), (75, 85, [(39.5, 67), (75, 85)]))
  press_at(edit stage, vec2(F32(from), 0))
  move_to(edit stage, vec2(F32(to), 0))
  for _ in 0..250 { stage.advance(0.1) }
  expect has_floes(stage, floes.map(((left, right)) => (F32(left), F32(right))))
}

test "a drag along the surface leaves the same ice, whatever way the pointer took to its end" (
  floes: List<u8>,
  from: u8,
  by_way_of: List<Percent>,
  to: Percent,
) {
  var start = new_stage(236, 2.3)
  for x in floes { _ = world_in(edit start).pack.freeze(Int(x) * 100, 800) }
  world_in(edit start).step_in_pause()

  // Both drags first go far enough to be drags, one of them in a leap and the other by a step.
  var quick = copy start, slow = copy start
  place = vec2(F32(from), 0)
  press_at(edit quick, place)
  move_to(edit quick, place + vec2(if from < 118 { 90 } else { -90 }, 0))
  press_at(edit slow, place)
  move_to(edit slow, place + vec2(4, 0))
  for x in by_way_of { perform(edit slow, :move(Point { x: x, y: 20 })) }

  perform(edit quick, :move(Point { x: to, y: 20 }))
  perform(edit slow, :move(Point { x: to, y: 20 }))

  // From within 6 meters of a side or a floe, just one of them may have reached water to freeze.
  x = Int(from) * 100
  is_free =
    600 < x < 23_000 and not wanted_floes(start).any(floe => overlaps(floe, x - 601, x + 601))
  if is_free or wanted_floes(quick).size == wanted_floes(slow).size {
    expect wanted_floes(quick) == wanted_floes(slow)
  }
}

test "whatever the ice is doing, a drag freezes free water that it went along, and no other" (
  acts: List<IceAct?>,
  drags: [(Along, Along); 20],
) {
  set_time_limit(120s)
  before = stage_after_ice_acts(acts)
  slabs = before.world.pack.slabs
  for (from, to) in drags {
    var stage = copy before
    swipe(edit stage, vec2(F32(from), 0), vec2(F32(to), 0))
    (low, high) = (min(from, to) * 100, max(from, to) * 100)
    if wanted_floes(stage)[slabs.size..] is [floe] {
      expect overlaps(floe, low, high)
      expect not slabs.any(slab => overlaps(slab.sweep(), floe.left, floe.right))
      expect not slabs.any(slab => slab.wanted.left <= from * 100 <= slab.wanted.right)
    } else {
      expect wanted_floes(stage).size == slabs.size
      expect stage.world.pack.melted == before.world.pack.melted

      // It didn't begin with 8 meters of water that are 6 from the sides and from any ice.
      start = if from < to { low } else { high - 800 }
      expect high - low < 800
        or not 600 <= start <= 9000
        or slabs.any(slab => overlaps(slab.sweep(), start - 600, start + 1400))
    }
  }
}
