// Tests of picking schools up and moving them, by the pointer and by the keys.
import shading { Vec2, vec2 }
import ../life/school { School }
import ../life/sides { SideWatch }
import ../life/units { meters }
import ./acts { Act, expect_all_in_the_sea, perform }
import ./command { Command }
import ./hand
import ./stage {
  Stage, drag_pixels, have_same_life, middle_of, move_to, new_stage, offers_ice_back, opened_page,
  point_of, press_at, press_key, repeat_key, square_stage, swipe, tick, wanted_floes, world_in,
}

// In a running sea

test "a school is dragged by the point where it was picked up, and stays near where it's left" {
  var stage = square_stage()
  swipe(edit stage, stage.world.shoals.schools[0].center + vec2(3, 2), vec2(43, 62))
  expect (stage.world.shoals.schools[0].center - vec2(40, 60)).length() < 0.01

  stage.handle(:move(vec2(0.9, 0.3)))
  stage.advance(10.0)
  expect (stage.world.shoals.schools[0].center - vec2(40, 60)).length() < 6
}

test "a school stays in a hand that holds still, and is let go when the pointer is lost" {
  var stage = square_stage()
  press_at(edit stage, stage.world.shoals.schools[0].center)
  move_to(edit stage, vec2(40, 20))
  for _ in 0..200 { stage.advance(0.1) }
  expect (stage.world.shoals.schools[0].center - vec2(40, 20)).length() < 0.1

  stage.handle(:leave)
  move_to(edit stage, vec2(80, 60))
  expect not stage.is_holding() and stage.world.shoals.schools[0].center.y < 21
}

test "a school stays in the hand whichever key is pressed, Melt ice included" {
  var stage = square_stage()
  press_at(edit stage, stage.world.shoals.schools[0].center)
  move_to(edit stage, vec2(40, 20))
  press_key(edit stage, each(Command.all))
  move_to(edit stage, vec2(60, 50))
  expect (stage.world.shoals.schools[0].center - vec2(60, 50)).length() < 0.01
}

test "birds feed on a school that's against a side, and none stays there for over 5 seconds" {
  set_time_limit(240s)
  var stage = opened_page(), catches = 0
  (school, x) = each((3, stage.world.width), (0, F32(0)))
  swipe(
    edit stage,
    stage.world.shoals.schools[school].center,
    vec2(x, each(8, 10, 12, 14, 16, 18, 20, 22)),
  )
  var watch = SideWatch(stage.world.width, stage.world.colony.birds.size)
  for _ in 0..600 {
    before = copy stage.world.shoals.stock
    for _ in 0..60 {
      world_in(edit stage).step()
      watch.check(stage.world.colony.sea.divers)
    }

    for fish in school * 190..(school + 1) * 190 {
      if before.is_swimming(fish) and not stage.world.shoals.stock.is_swimming(fish) {
        catches += 1
      }
    }
  }

  expect catches >= 500
}

// Near the surface, where a press might be meant for the ice

// The schools have been brought up, the sea is paused, and its floe has been melted.
fn page_with_shallow_schools() -> Stage {
  var stage = opened_page()
  press_key(edit stage, :fish_up, times: 7)
  stage.advance(6.0)
  for command in [Command.pause, :melt_or_bring_back] { press_key(edit stage, command) }
  stage
}

fn Stage.middle(self, school: Int) -> Vec2 { middle_of(@world.shoals.schools[school]) }

test "a shallow school is dragged down by its top fish, and the melted ice is kept" {
  var stage = page_with_shallow_schools()
  depth = stage.middle(1).y
  drag_pixels(edit stage, (557, 177), (590, 400))
  expect (stage.middle(1).y - depth - 37).abs() < 1
  expect wanted_floes(stage).is_empty() and offers_ice_back(stage)
}

test "a drag along the surface above a shallow school freezes it, and leaves the school" {
  before = page_with_shallow_schools()
  var stage = copy before
  drag_pixels(edit stage, (495, 146), (615, 146))
  expect wanted_floes(stage).map(floe => meters(floe.width()).round()) == [20]
  expect have_same_life(stage, before)
}

// In a pause

test "a school that is dragged in a pause goes there, fish and all" {
  var stage = square_stage()
  press_key(edit stage, :pause)
  swipe(edit stage, middle_of(stage.world.shoals.schools[0]), vec2(40, 60))
  stage.advance(0.1)
  expect (middle_of(stage.world.shoals.schools[0]) - vec2(40, 60)).length() < 0.1
}

// The left school has been sent far to the right, and is paused on its way.
fn page_with_school_on_its_way() -> Stage {
  var stage = opened_page()
  drag_pixels(edit stage, (270, 248), (1000, 510))
  stage.advance(1.0)
  press_key(edit stage, :pause)
  tick(edit stage)
  stage
}

test "the empty water that a paused school is heading for picks up nothing" {
  before = page_with_school_on_its_way()
  var stage = copy before
  drag_pixels(edit stage, (1000, 510), (270, 500))
  expect have_same_life(stage, before)
}

test "a school that's paused on its way is picked up by its fish, and gathers where it's left" {
  var stage = page_with_school_on_its_way()
  before = copy stage.world.shoals.schools[0]
  drag_pixels(edit stage, (420, 300), (420, 450))
  for k, fish in stage.world.shoals.schools[0].fish {
    expect (fish.at - before.fish[k].at - vec2(0, 25)).length() < 1
  }

  left_at = stage.middle(0)
  press_key(edit stage, :pause)
  stage.advance(10.0)
  expect (stage.middle(0) - left_at).length() < 5
}

test "schools that are paused on their way up and then sent down stay above the hint" {
  var stage = opened_page()
  repeat_key(edit stage, :fish_up, 7)
  stage.advance(0.4)
  repeat_key(edit stage, :pause, 1)
  repeat_key(edit stage, :fish_down, 12)
  for fish in stage.world.shoals.swimming() {
    expect 60 < fish.at.y <= 81 and point_of(stage, fish.at).y < stage.layout.footer_top
  }
}

fn height_of(school: School) -> F32 {
  depths = school.fish.map(fish => fish.at.y).sorted_by(depth => depth)
  depths[depths.size - 1] - depths[0]
}

test "schools that are paused on their way down and then brought up aren't squashed" {
  var stage = opened_page()
  for (command, times) in [(Command.fish_down, 10), (:pause, 1), (:fish_up, 10), (:fish_down, 4)] {
    repeat_key(edit stage, command, times)
  }

  expect stage.world.shoals.schools.all(school => height_of(school) >= 4)
}

// Whatever the viewer does to them

type SchoolAct = Act where it is :pull_school(..) | :pull_fish(..) | :send_schools(..) | :wait(_)

test "in a pause, however the schools are moved, each can be picked up where its fish are seen" (
  acts: List<SchoolAct>,
) {
  var stage = new_stage(104, 1)
  press_key(edit stage, :pause)
  for act in acts {
    perform(edit stage, act)
    stage.handle(:release)
    stage.advance(0.02)
    for school in stage.world.shoals.schools {
      expect (middle_of(school) - school.center).length() < 1
      expect school.fish.all(fish => fish.at.y >= 3 and school.is_near(fish.at, 0.01))
      expect hand.grip_at(middle_of(school), stage.world) is some(:school(_, _))
    }
  }
}

fn set_paused(edit stage: Stage, is_paused: Bool) {
  if stage.is_paused != is_paused { press_key(edit stage, :pause) }
}

// Does each act in a pause or not, as its Bool says, and ends in a pause.
fn stage_after_school_acts(acts: [(SchoolAct, Bool)]) -> Stage {
  var stage = new_stage(104, 1)
  for (act, is_paused) in acts {
    set_paused(edit stage, is_paused)
    heights = stage.world.shoals.schools.map(height_of)
    perform(edit stage, act)
    stage.handle(:release)
    tick(edit stage)
    expect_all_in_the_sea(stage)
    for k, school in stage.world.shoals.schools {
      if is_paused { expect height_of(school) >= min(heights[k], 4) - 0.01 }
    }
  }

  set_paused(edit stage, true)
  stage
}

test "however they're moved, paused or not, schools stay whole and are held just by their fish" (
  acts: List<(SchoolAct, Bool)>,
) {
  set_time_limit(240s)
  world = stage_after_school_acts(acts).world
  fish = world.shoals.swimming()
  for one in fish { expect hand.grip_at(one.at, world) is some(:school(_, _)) }
  for x in -8..=112 by 4 {
    for depth in 6..=90 by 4 {
      place = vec2(F32(x), F32(depth))
      if fish.all(one => (one.at - place).length() > 8.01) {
        expect hand.grip_at(place, world) is none
      }
    }
  }
}

type Inland = Int where 20 <= it <= 65

test "wherever its fish have got to, a school that's dragged gathers where it's put" (
  acts: [(SchoolAct, Bool); 3],
  is_paused: Bool,
  pick: u8,
  to: (Inland, Inland),
) {
  set_time_limit(240s)
  var stage = stage_after_school_acts(acts)
  set_paused(edit stage, is_paused)
  from = stage.world.shoals.schools[0].fish[Int(pick) % 190].at + vec2(0, 0.01)
  some(:school(school, _)) = hand.grip_at(from, stage.world) else return
  (start, place) = (stage.middle(school), vec2(F32(to.0), F32(to.1)))
  if (place - from).length() < 2 { return }
  swipe(edit stage, from, place)
  tick(edit stage)

  // In a pause the fish move as far as the pointer did, unless a limit is near.
  (left_at, carried) = (stage.middle(school), start + place - from)
  if is_paused {
    is_clear = 30 < carried.x < 74 and 30 < carried.y < 55
    if is_clear { expect (left_at - carried).length() < 1 }
    press_key(edit stage, :pause)
  }

  stage.advance(6.0)
  miss = stage.middle(school) - (if is_paused { left_at } else { place })
  expect if is_paused { miss.length() < 5 } else { miss.x.abs() < 15 and miss.y.abs() < 11 }
}
