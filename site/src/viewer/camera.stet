// The part of the sea that the window shows. Places are in meters, with y running down from the
// surface.
import shading { Camera2d, Vec2, clamp, exp, mix, vec2 }
import ../life/school

const sky_share = 0.2
const shown_height = 104

// No part of a fish goes deeper than this.
const fish_floor = school.deepest + 7

// Where the page's own parts lie over the sea, as shares of the window. `footer_top` is the top of
// the hint, or of the toolbar where there's no hint. The card is in the bottom left of the window,
// and `card_corner` is its top right corner.
pub data Layout { footer_top: F32 = 1, card_corner: Vec2 = vec2(0, 1) }

// The width of sea that fills a window of this shape. `aspect` is its width over its height.
pub fn sea_width_for(aspect: F32) -> F32 { clamp(shown_height * aspect, 60, 236) }

// The height of a view that just has room for the whole sea.
fn height_to_fit(sea_width: F32, aspect: F32) -> F32 { max(shown_height, sea_width / aspect) }

// The view of a whole sea, from far enough back that the deepest fish are above the footer. If the
// window has room to spare, it shows more water around it.
pub fn overview(sea_width: F32, aspect: F32, layout: Layout) -> Camera2d {
  // In a tiny window, the footer may reach right up to the sky.
  water_share = max(layout.footer_top - sky_share, 0.25)
  height = max(height_to_fit(sea_width, aspect), fish_floor / water_share)
  size = vec2(height * aspect, height)
  Camera2d { top_left: vec2((sea_width - size.x) / 2, -height * sky_share), size }
}

// The width and height of a close-up.
pub fn close_up_size(sea_width: F32, aspect: F32) -> Vec2 {
  vec2(aspect, 1) * (height_to_fit(sea_width, aspect) * 0.42)
}

// `zoom` runs from 0 for the overview to 1 for a close-up of `focus`.
pub type Lens { zoom: F32 = 0, focus: Vec2 = Vec2.zero() }

pub fn Lens.new() -> Lens { Lens {} }

// Eases toward a close-up of the subject, or back to the overview if there is none.
pub fn Lens.track(edit self, subject: Vec2?, seconds: F32) {
  ease = 1 - exp(seconds * -3)
  if subject is some(place) {
    @focus = @focus.mix(place, if @zoom < 0.01 { 1 } else { ease })
  }

  @zoom = mix(@zoom, if subject is none { 0 } else { 1 }, ease)
}

// A close-up never looks past the edges of the overview.
pub fn Lens.view(self, whole: Camera2d, size: Vec2) -> Camera2d {
  top_left = (@focus - size / 2).max(whole.top_left).min(whole.top_left + whole.size - size)
  Camera2d { top_left: whole.top_left.mix(top_left, @zoom), size: whole.size.mix(size, @zoom) }
}
