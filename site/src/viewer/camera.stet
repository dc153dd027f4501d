// The part of the sea that the window shows. Places are in meters, with y running down from the
// surface.
import shading { Camera2d, Vec2, clamp, exp, mix, vec2 }

const sky_share = 0.2
const shown_height = 104

// The width of sea that fills a window of this shape. `aspect` is its width over its height.
pub fn sea_width_for(aspect: F32) -> F32 { clamp(shown_height * aspect, 60, 236) }

// The view of a whole sea. If the window has room to spare, it shows more water around it.
pub fn overview(sea_width: F32, aspect: F32) -> Camera2d {
  height = max(shown_height, sea_width / aspect)
  size = vec2(height * aspect, height)
  Camera2d { top_left: vec2((sea_width - size.x) / 2, -height * sky_share), size }
}

// How much of the overview's height a close-up shows.
const close_up_share = 0.42

// `zoom` runs from 0 for the overview to 1 for a close-up of `focus`.
pub type Lens { zoom: F32 = 0, focus: Vec2 = Vec2.zero() }

pub fn Lens.new() -> Lens { Lens {} }

// Eases toward a close-up of the subject, or back to the overview if there is none.
pub fn Lens.track(edit self, subject: Vec2?, seconds: F32) {
  ease = 1 - exp(seconds * -3)
  if subject is some(place) {
    @focus = @focus.mix(place, if @zoom < 0.01 { 1 } else { ease })
  }

  @zoom = mix(@zoom, if subject is none { 0 } else { 1 }, ease)
}

// A close-up never looks past the edges of the overview.
pub fn Lens.view(self, whole: Camera2d) -> Camera2d {
  size = whole.size * close_up_share
  top_left = (@focus - size / 2).max(whole.top_left).min(whole.top_left + whole.size - size)
  Camera2d { top_left: whole.top_left.mix(top_left, @zoom), size: whole.size.mix(size, @zoom) }
}
