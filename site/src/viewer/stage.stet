// The world, together with all that the viewer is doing to it. The page passes on what happens as
// Inputs, so none of this needs a browser.
import shading { Camera2d, Vec2, vec2 }
import ../life/units { ticks_per_second }
import ../world { World }
import ./camera { Framing, Layout, Lens }
import ./command { Command }
import ./hand { Grip }

// Points run from (0, 0) to (1, 1) across the window.
pub type Input = press(Vec2) | move(Vec2) | release | leave | command(Command)

// A press that hasn't become a drag. `bird` is the one that was under it, and may have swum on.
data Tap { point: Vec2, bird: Int? }

// How far the pointer can move during a tap, as a share of the window's longer side.
const tap_slack = 0.012

// `aspect` is the window's width over its height. `ticks_due` starts away from a whole number, so
// that a frame that is a little early or late still gets one tick.
pub type Stage {
  pub readonly world: World,
  pub readonly is_paused: Bool = false,
  pub readonly is_fast: Bool = false,
  pub readonly shows_plans: Bool = false,
  pub readonly followed: Int? = none,
  pub layout: Layout = Layout {},
  aspect: F32,
  lens: Lens = Lens(),
  lens_at_press: Lens = Lens(),
  pointer: Vec2? = none,
  tap: Tap? = none,
  held: Grip? = none,
  ticks_due: F64 = 0.25,
}
  // Only the viewer turns Pause, Hurry and Plans on or off.
  claim every method except [handle, obey] {
    @is_paused == old @is_paused and @is_fast == old @is_fast and @shows_plans == old @shows_plans
  }

pub fn Stage.new(aspect: F32) -> Stage {
  Stage { world: World.under_way(camera.sea_width_for(aspect)), aspect }
}

// A sea keeps its width, so it's replaced if the window changes too much, as when a phone is
// turned.
pub fn Stage.resize(edit self, aspect: F32) {
  fit = camera.sea_width_for(aspect) / @world.width
  if not (0.6 < fit < 1.7) {
    self = Stage {
      ..Stage(aspect),
      is_paused: @is_paused,
      is_fast: @is_fast,
      shows_plans: @shows_plans,
    }
  }

  @aspect = aspect
}

fn Stage.framing(self) -> Framing { Framing(@world.width, @aspect, @layout) }

pub fn Stage.view(self) -> Camera2d { @lens.view(@framing()) }

fn Stage.place_of(self, point: Vec2, lens: Lens) -> Vec2 {
  view = lens.view(@framing())
  view.top_left + point * view.size
}

// The length of a move, as a share of the window's longer side.
fn Stage.share_of_window(self, move: Vec2) -> F32 {
  (move * vec2(@aspect, 1)).length() / max(@aspect, 1)
}

// What the viewer is holding, or else would take hold of by pressing.
pub fn Stage.grip(self) -> Grip? {
  @held else hand.grip_at(@place_of(try @pointer, @lens), @world)
}

pub fn Stage.is_holding(self) -> Bool { @held is not none }

pub fn Stage.handle(edit self, input: Input) {
  match input {
    :press(point) => {
      place = @place_of(point, @lens)
      (@pointer, @held, @lens_at_press) = (point, hand.grip_at(place, @world), @lens)
      @tap = Tap { point, bird: hand.bird_at(place, @world) }
    }
    :move(point) => {
      @pointer = point
      if @tap is some(tap) and @share_of_window(point - tap.point) > tap_slack { @tap = none }
      @drag()
    }
    :release => {
      @held = none
      if @tap.take() is some(tap) { @follow(tap.bird) }
    }
    :leave => (@pointer, @tap, @held) = (none, none, none)
    :command(command) => @obey(command)
  }
}

fn Stage.obey(edit self, command: Command) {
  match command {
    :pause => @is_paused = not @is_paused
    :hurry => @is_fast = not @is_fast
    :plans => @shows_plans = not @shows_plans
    :follow => @follow(if @followed is none { @next_to_dive() } else { none })
    :add_ice => _ = @world.pack.freeze(@world.pack.roomiest_place() else return, 2400)
    :melt_or_bring_back => {
      // The hand may be holding one of the floes, or the water where one comes back.
      if @held is not some(:school(_, _)) { @held = none }
      @world.melt_or_bring_back()
    }
    :ice_left => @world.pack.slide_all(-600)
    :ice_right => @world.pack.slide_all(600)
    :fish_down => @shift_schools(vec2(0, 6))
    :fish_up => @shift_schools(vec2(0, -6))
  }
}

fn Stage.shift_schools(edit self, offset: Vec2) {
  for school in 0..@world.shoals.schools.size {
    @world.move_school(school, :shift(offset), @is_paused)
  }
}

fn Stage.follow(edit self, bird: Int?) {
  if bird != @followed { @lens.change_subject() }
  @followed = bird
}

// The resting bird that has the most air, so that the viewer sees a dive from its start.
fn Stage.next_to_dive(self) -> Int? {
  divers = @world.colony.sea.divers
  List
    .filled_by(divers.size, bird => bird)
    .max_by(bird => (divers[bird].is_resting(), divers[bird].air))
}

// A drag goes by the view in which it began, so that the camera can't carry the held thing along.
fn Stage.drag(edit self) {
  if @tap is not none { return }
  place = @place_of(@pointer else return, @lens_at_press)
  if edit @held is some(grip) { grip.drag_to(place, @is_paused, edit @world) }
}

// Dragging goes on while the pointer is still, so that a school can't wander out of the hand. The
// ice moves even in a pause, when the viewer can try it against birds that are holding still.
pub fn Stage.advance(edit self, seconds: F64) {
  @drag()
  pace = if @is_fast { 4.0 } else { 1.0 }
  @ticks_due += seconds * pace * F64(ticks_per_second)
  while @ticks_due >= 1.0 {
    if @is_paused { @world.step_in_pause() } else { @world.step() }
    @ticks_due -= 1.0
  }

  // During a drag the camera holds still, for as long as that leaves the followed bird in sight.
  (subject, framing) = (@followed.map(bird => @world.colony.place(bird)), @framing())
  if @held is none { @lens.track(subject, framing, F32(seconds * pace)) }
  if subject is some(place) { @lens.keep_in_sight(place, framing, F32(seconds)) }
}
