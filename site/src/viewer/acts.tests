// A viewer who acts at random. A test draws a list of Acts, or of just those that suit its subject.
import shading { Vec2, vec2 }
import ../life/units { meters }
import ./camera { Layout }
import ./command { Command }
import ./stage { Stage, middle_of, press_at, press_key, repeat_key, tap_at, tick, world_in }

// A drag goes on outside the window, so a point may be well beyond it.
pub type Percent = Int where -100 <= it <= 200
pub data Point { x: Percent, y: Percent }

fn Point.share(self) -> Vec2 { vec2(F32(@x), F32(@y)) / 100 }

// A place along the surface of a sea that's 104 meters wide, or a little way beyond its sides.
pub type Along = Int where -15 <= it <= 119

pub type Presses = Int where 1 <= it <= 12

// A window's width over its height, in tenths. These go past the narrowest sea and the widest.
pub type Shape = Int where 3 <= it <= 30

// A window's longer and shorter sides, and the size of the page's parts in it, all in pixels.
pub type LongSide = Int where 568 <= it <= 3840
pub type ShortSide = Int where 320 <= it <= 2160
pub type Extra = Int where 0 <= it <= 50
pub data Screen { long: LongSide, short: ShortSide, is_upright: Bool, extra: Extra }

fn Screen.size(self) -> Vec2 {
  if @is_upright { vec2(F32(@short), F32(@long)) } else { vec2(F32(@long), F32(@short)) }
}

pub fn Screen.aspect(self) -> F32 { @size().x / @size().y }

pub fn show_on(edit stage: Stage, screen: Screen) {
  (size, extra) = (screen.size(), F32(screen.extra))
  stage.resize(screen.aspect())
  stage.layout = Layout {
    footer_top: (size.y - 52 - extra) / size.y,
    card_corner: vec2(280 + extra, size.y - 280 - extra) / size,
  }
}

// Random points seldom land on anything, so most of these aim at something. A pull is a drag that
// isn't let go. The last three go straight to the ice, wherever its floes have got to.
pub type Act =
  | press(Point)
  | move(Point)
  | release
  | key(Command)
  | wait(ticks: u8)
  | resize(Screen)
  | tap_bird(u8)
  | tap_chick(u8)
  | pull_surface(from: Percent, to: Percent)
  | pull_school(school: u8, to: Point)
  | pull_fish(fish: u16, to: Point)
  | send_schools(is_down: Bool, Presses)
  | freeze(Along)
  | slide(slab: u8, Along)
  | slide_all(presses: i8)

// Whatever the act, all has to be in the sea after it, and after each tick of a wait.
pub fn perform(edit stage: Stage, act: Act) {
  match act {
    :press(point) => stage.handle(:press(point.share()))
    :move(point) => stage.handle(:move(point.share()))
    :release => stage.handle(:release)
    :key(command) => press_key(edit stage, command)
    :wait(ticks) => for _ in 0..ticks {
      tick(edit stage)
      expect_all_in_the_sea(stage)
    }
    :resize(screen) => show_on(edit stage, screen)
    :tap_bird(pick) =>
      tap_at(edit stage, stage.world.colony.place(pick % stage.world.colony.birds.size))
    :tap_chick(pick) => {
      parents = stage.world.colony.parents()
      tap_at(edit stage, parents[pick % parents.size].chick_place)
    }
    :pull_surface(from, to) => {
      x = stage.world.width * F32(from.floor_mod(100)) / 100
      pull(edit stage, vec2(x, 0), Point { x: to, y: 20 })
    }
    :pull_school(pick, to) => {
      schools = stage.world.shoals.schools
      pull(edit stage, middle_of(schools[pick % schools.size]), to)
    }
    :pull_fish(pick, to) => {
      fish = stage.world.shoals.swimming()
      pull(edit stage, fish[pick % fish.size].at + vec2(0, 0.01), to)
    }
    :send_schools(is_down, presses) =>
      repeat_key(edit stage, if is_down { :fish_down } else { :fish_up }, presses)
    :freeze(x) => _ = world_in(edit stage).pack.freeze(x * 100, 1400)
    :slide(slab, x) => {
      count = stage.world.pack.slabs.size
      if count > 0 { world_in(edit stage).pack.slide(slab % count, x * 100) }
    }
    :slide_all(presses) => world_in(edit stage).pack.slide_all(Int(presses) % 10 * 600)
  }

  expect_all_in_the_sea(stage)
}

fn pull(edit stage: Stage, from: Vec2, to: Point) {
  press_at(edit stage, from)
  stage.handle(:move(to.share()))
}

pub fn expect_all_in_the_sea(stage: Stage) {
  (width, sea) = (stage.world.width, stage.world.colony.sea)
  expect sea.divers.all(diver => 0 < meters(diver.spot.x) < width)
  expect sea.ice.floes.all(floe => meters(floe.right) < width)
  for school in stage.world.shoals.schools {
    expect 0 < school.center.x < width and 0 < school.center.y < 80
    expect school.fish.all(fish => -3 <= fish.at.x <= width + 3 and 3 <= fish.at.y <= 81)
  }
}
