// Tests of choosing a bird to follow, and of the camera that follows it.
import shading { vec2 }
import ./acts { Act, Screen, Shape, perform, show_on }
import ./camera
import ./command { Command }
import ./stage {
  Input, Stage, move_to, new_stage, point_of, press_at, press_key, square_stage, swipe, tap_at,
  tick,
}

// Choosing a bird

test "a tap on a bird brings the camera in after it, and a tap on the water takes it out again" {
  var stage = square_stage()
  at = stage.world.colony.place(3)
  tap_at(edit stage, at)
  expect stage.followed == 3

  for _ in 0..200 { stage.advance(0.1) }
  point = point_of(stage, stage.world.colony.place(3))
  expect stage.view().size.y < 45 and 0 < point.x < 1 and 0.3 < point.y < 0.7

  tap_at(edit stage, vec2(-20, 90))
  stage.advance(5.0)
  expect stage.followed is none and stage.view().size.y > 103
}

test "a tap on a chick follows its own parent, in the narrowest sea and the widest" {
  var stage = new_stage(each(60, 236), 1)
  for number, bird in copy stage.world.colony.birds {
    parent = bird.parent else continue
    for miss in [vec2(0, 0), vec2(-2, 0), vec2(2, 0), vec2(0, -2), vec2(0, 2)] {
      tap_at(edit stage, parent.chick_place + miss)
      expect stage.followed == number
    }
  }
}

test "Follow picks the resting bird that has the most air" {
  var stage = square_stage()
  while not stage.world.colony.sea.divers.any(diver => diver.is_flying() and diver.air == 24_000) {
    stage.advance(0.1)
  }

  press_key(edit stage, :follow)
  divers = stage.world.colony.sea.divers
  chosen = divers[stage.followed else panic("there are birds to follow")]
  expect chosen.is_resting()
    and divers.all(diver => not diver.is_resting() or diver.air <= chosen.air)
}

test "a drag that starts on a bird doesn't follow it" {
  var stage = square_stage()
  at = stage.world.colony.place(3)
  swipe(edit stage, at, at + vec2(2, 2))
  expect stage.followed is none
}

test "a tap follows a diver that has swum on by the time the finger lifts" {
  var stage = square_stage()
  bird = stage.world.colony.sea.divers.find_where(diver => diver.spot.depth > 3000)
    else panic("some are diving")
  press_key(edit stage, :hurry)
  press_at(edit stage, stage.world.colony.place(bird))
  stage.advance(0.15)
  stage.handle(:release)
  expect stage.followed == bird
}

test "on a phone, a finger that rolls sideways by 6 pixels still taps" {
  var stage = Stage(F32(360) / 740)
  point = point_of(stage, stage.world.colony.place(3))
  for input in [Input.press(point), :move(point + vec2(6, 0) / 360), :release] {
    stage.handle(input)
  }

  expect stage.followed == 3
}

// How long a finger stays down, in frames, and how far it rolls each way, in pixels.
type Frames = Int where 0 <= it <= 30
type Roll = Int where -6 <= it <= 6

test "a tap follows the bird that was under the finger, in any window and at any pace" (
  shape: Shape,
  commands: [Command; 2],
  pick: u8,
  frames: Frames,
  roll: (Roll, Roll),
) {
  set_time_limit(120s)
  aspect = F32(shape) / 10
  var stage = new_stage(60, aspect)
  stage.advance(8.0)
  for command in commands { press_key(edit stage, command) }
  stage.advance(0.25)

  // The window is a phone's, whose longer side is 740 pixels.
  pixels = vec2(aspect, 1) * (740 / max(aspect, 1))
  places = List.filled_by(stage.world.colony.birds.size, bird => stage.world.colony.place(bird))
  place = places[Int(pick) % places.size]
  point = point_of(stage, place)
  stage.handle(:press(point))
  stage.handle(:move(point + vec2(F32(roll.0), F32(roll.1)) / pixels))
  for _ in 0..frames { tick(edit stage) }
  stage.handle(:release)
  expect stage.followed.map(bird => places[bird]) == place
}

// Keeping it in sight

// A bird is drawn within 2.7 meters of its middle, which is 3.1 higher when it hops onto a floe.
fn Stage.expect_in_sight(self, bird: Int) {
  place = @world.colony.place(bird)
  (low, high) = (point_of(self, place - vec2(2.7, 5.8)), point_of(self, place + 2.7))
  expect 0 <= low.x and high.x <= 1 and 0 <= low.y and high.y <= @layout.footer_top
  expect low.x >= @layout.card_corner.x or high.y <= @layout.card_corner.y
}

test "while a school is held, the followed bird stays in sight, and the school stays where it's put" {
  var stage = Stage(F32(568) / 320)
  show_on(edit stage, Screen { long: 568, short: 320, is_upright: false, extra: 0 })
  press_key(edit stage, :hurry)
  is_zoomed_in = each(false, true)
  if is_zoomed_in {
    press_key(edit stage, :follow)
    stage.advance(1.0)
  }

  press_at(edit stage, stage.world.shoals.schools[0].center)
  move_to(edit stage, vec2(40, 50))
  if not is_zoomed_in { press_key(edit stage, :follow) }
  for frame in 1..=200 {
    stage.advance(0.05)
    if frame >= 20 {
      stage.expect_in_sight(stage.followed else panic("F chose a bird"))
    }

    expect (stage.world.shoals.schools[0].center - vec2(40, 50)).length() < 0.1
  }
}

test "during a drag, the camera holds still while the followed bird is in clear sight" {
  var stage = square_stage()
  press_key(edit stage, :follow)
  stage.advance(1.0)
  view = stage.view()
  press_at(edit stage, stage.world.shoals.schools[0].center)
  stage.advance(0.5)
  expect stage.is_holding() and stage.view() == view
}

test "the camera pans to a new bird over several frames, even during a drag" {
  var stage = Stage(F32(568) / 320)
  show_on(edit stage, Screen { long: 568, short: 320, is_upright: false, extra: 0 })
  press_key(edit stage, :pause)
  tap_at(edit stage, stage.world.colony.place(0))
  press_at(edit stage, stage.world.shoals.schools[0].center)
  expect point_of(stage, stage.world.colony.place(0)).x * 568 < 280
  for _ in 0..60 {
    before = stage.view().top_left
    tick(edit stage)
    expect (stage.view().top_left - before).length() < 5
  }

  // It goes no farther than it must, which leaves the bird 6 meters from the card.
  expect (point_of(stage, stage.world.colony.place(0) - 6).x * 568 - 280).abs() < 0.1
}

// A new sea, of the width that this screen gives.
fn stage_on(screen: Screen) -> Stage {
  var stage = new_stage(camera.sea_width_for(screen.aspect()), screen.aspect())
  show_on(edit stage, screen)
  stage
}

type FrameRate = Int where 4 <= it <= 60

test "a followed parent stays in clear sight through all its errands, at any pace" (
  screen: Screen,
  rate: FrameRate,
  is_fast: Bool,
  pick: u8,
) {
  set_time_limit(480s)
  var stage = stage_on(screen)
  if is_fast { press_key(edit stage, :hurry) }
  parents = stage.world.colony.parents()
  chick = parents[Int(pick) % parents.size].chick_place
  tap_at(edit stage, chick)
  bird = stage.followed else panic("a chick was tapped")
  var frames = 0, has_flown = false
  while not has_flown or stage.world.colony.birds[bird].is_away() {
    stage.advance(1.0 / F64(rate))
    frames += 1
    if frames >= rate { stage.expect_in_sight(bird) }
    if stage.world.colony.birds[bird].is_away() { has_flown = true }
    expect frames < rate * 300
  }
}

// Every other act is one that matters to the camera.
type CameraAct = Act where it is :tap_bird(_) | :tap_chick(_) | :resize(_) | :key(:follow | :hurry)

test "whatever the viewer does, a bird that has been followed for a second is in clear sight" (
  screen: Screen,
  rate: FrameRate,
  is_fast: Bool,
  pairs: [(CameraAct, Act); 4],
) {
  set_time_limit(480s)
  var stage = stage_on(screen), frames = 0
  stage.advance(6.0)
  if is_fast { press_key(edit stage, :hurry) }
  for act in [Act.key(:follow)] + pairs.flat_map(((first, second)) => [first, second]) {
    before = stage.followed
    perform(edit stage, act)
    if stage.followed != before { frames = 0 }
    for _ in 0..rate {
      stage.advance(1.0 / F64(rate))
      frames += 1
      if stage.followed is some(bird) and frames >= rate { stage.expect_in_sight(bird) }
    }
  }
}
