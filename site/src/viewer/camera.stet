// The part of the sea that the window shows. Places are in meters, with y running down from the
// surface.
import shading { Camera2d, clamp, vec2 }

const sky_share = 0.2
const shown_height = 104

// The width of sea that fills a window of this shape. `aspect` is its width over its height.
pub fn sea_width_for(aspect: F32) -> F32 { clamp(shown_height * aspect, 60, 236) }

// The view of a whole sea. If the window has room to spare, it shows more water around it.
pub fn overview(sea_width: F32, aspect: F32) -> Camera2d {
  height = max(shown_height, sea_width / aspect)
  size = vec2(height * aspect, height)
  Camera2d { top_left: vec2((sea_width - size.x) / 2, -height * sky_share), size }
}
