// The world, together with all that the viewer is doing to it. The page passes on what happens as
// Inputs, so none of this needs a browser.
import shading { Camera2d, Vec2 }
import ../life/units { ticks_per_second }
import ../world { World }
import ./camera
import ./hand { Grip }

// Points run from (0, 0) to (1, 1) across the window.
pub type Input = press(Vec2) | move(Vec2) | release | leave

// `aspect` is the window's width over its height. `ticks_due` starts away from a whole number, so
// that a frame that is a little early or late still gets one tick.
pub type Stage {
  pub readonly world: World,
  aspect: F32,
  pointer: Vec2? = none,
  held: Grip? = none,
  ticks_due: F64 = 0.25,
}

pub fn Stage.new(aspect: F32) -> Stage {
  Stage { world: World.under_way(camera.sea_width_for(aspect)), aspect }
}

// A sea keeps its width, so it's replaced if the window changes too much, as when a phone is
// turned.
pub fn Stage.resize(edit self, aspect: F32) {
  fit = camera.sea_width_for(aspect) / @world.width
  if not (0.6 < fit < 1.7) { self = Stage(aspect) }
  @aspect = aspect
}

pub fn Stage.view(self) -> Camera2d { camera.overview(@world.width, @aspect) }

fn Stage.place_of(self, point: Vec2) -> Vec2 { @view().top_left + point * @view().size }

// What the viewer is holding, or else would take hold of by pressing.
pub fn Stage.grip(self) -> Grip? { @held else hand.grip_at(@place_of(try @pointer), @world) }

pub fn Stage.is_holding(self) -> Bool { @held is not none }

pub fn Stage.handle(edit self, input: Input) {
  match input {
    :press(point) => (@pointer, @held) = (point, hand.grip_at(@place_of(point), @world))
    :move(point) => {
      @pointer = point
      @drag()
    }
    :release => @held = none
    :leave => (@pointer, @held) = (none, none)
  }
}

fn Stage.drag(edit self) {
  place = @place_of(@pointer else return)
  if edit @held is some(grip) { grip.drag_to(place, edit @world) }
}

// Dragging goes on while the pointer is still, so that a school can't wander out of the hand.
pub fn Stage.advance(edit self, seconds: F64) {
  @drag()
  @ticks_due += seconds * F64(ticks_per_second)
  while @ticks_due >= 1.0 {
    @world.step()
    @ticks_due -= 1.0
  }
}
