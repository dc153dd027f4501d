// The part of the sea that the window shows. Places are in meters, with y running down from the
// surface.
import shading { Camera2d, Vec2, clamp, exp, mix, vec2 }
import ../life/school { deepest_fish }

const sky_share = 0.2
const shown_height = 104

// No part of a fish goes deeper than this, since each is drawn within a meter of its middle.
const fish_floor = deepest_fish + 1

// Where the page's own parts lie over the sea, as shares of the window. `footer_top` is the top of
// the hint, or of the toolbar where there's no hint. The card is in the bottom left of the window,
// and `card_corner` is its top right corner.
pub data Layout { footer_top: F32 = 1, card_corner: Vec2 = vec2(0, 1) }

// The width of sea that fills a window of this shape. `aspect` is its width over its height.
pub fn sea_width_for(aspect: F32) -> F32 { clamp(shown_height * aspect, 60, 236) }

// The height of a view that just has room for the whole sea.
fn height_to_fit(sea_width: F32, aspect: F32) -> F32 { max(shown_height, sea_width / aspect) }

// The view of a whole sea, from far enough back that the deepest fish are above the footer. If the
// window has room to spare, it shows more water around it.
pub fn overview(sea_width: F32, aspect: F32, layout: Layout) -> Camera2d {
  // In a tiny window, the footer may reach right up to the sky.
  water_share = max(layout.footer_top - sky_share, 0.25)
  height = max(height_to_fit(sea_width, aspect), fish_floor / water_share)
  size = vec2(height * aspect, height)
  Camera2d { top_left: vec2((sea_width - size.x) / 2, -height * sky_share), size }
}

// How much of the height that would fit the whole sea a close-up shows.
const close_up_share = 0.42

// All of a bird is drawn within the first of these distances from its place, even as it hops onto a
// floe. A close-up is aimed to leave it the second, since the camera trails behind it.
const bird_reach = 6
const swimming_room = 10

// How long the camera may take to bring a bird that has just been chosen into clear sight.
const seconds_to_find = 0.5

// How a sea fits a window. `close_up` is the size of one, and `clear` has the corners of the part
// of the window where a followed bird is kept.
pub type Framing { whole: Camera2d, close_up: Vec2, clear: (Vec2, Vec2) }

// The bird goes beside the card or above it, whichever is roomier.
pub fn Framing.new(sea_width: F32, aspect: F32, layout: Layout) -> Framing {
  (card, floor) = (layout.card_corner, layout.footer_top)
  is_beside = min((1 - card.x) * aspect, floor) > min(aspect, card.y)
  Framing {
    whole: overview(sea_width, aspect, layout),
    close_up: vec2(aspect, 1) * (height_to_fit(sea_width, aspect) * close_up_share),
    clear: if is_beside {
      (vec2(card.x, 0), vec2(1, floor))
    } else {
      (Vec2.zero(), vec2(1, min(card.y, floor)))
    },
  }
}

// The least move of a view that leaves `room` clear on every side of a place, or as much as it can.
fn Framing.move_to_clear(self, view: Camera2d, place: Vec2, room: F32) -> Vec2 {
  (low, high) = (@clear.0 * view.size, @clear.1 * view.size)
  margin = vec2(room, room).min((high - low) / 2)
  shown_at = place - view.top_left
  shown_at - shown_at.max(low + margin).min(high - margin)
}

// The top left of a close-up, which has the place as near to its middle as there's room for.
fn Framing.aim_at(self, place: Vec2) -> Vec2 {
  centered = Camera2d { top_left: place - @close_up / 2, size: @close_up }
  centered.top_left + @move_to_clear(centered, place, swimming_room)
}

// `zoom` runs from 0 for the overview to 1 for a close-up. `pan` is how far the view's top left is
// from the overview's, and `seconds_left` is the time that it still has to find a new subject.
pub type Lens { zoom: F32 = 0, pan: Vec2 = Vec2.zero(), seconds_left: F32 = 0 }

pub fn Lens.new() -> Lens { Lens {} }

pub fn Lens.change_subject(edit self) { @seconds_left = seconds_to_find }

// Eases toward a close-up of the subject, or back to the overview if there is none.
pub fn Lens.track(edit self, subject: Vec2?, framing: Framing, seconds: F32) {
  ease = 1 - exp(seconds * -3)
  goal = subject.map(place => framing.aim_at(place) - framing.whole.top_left) else Vec2.zero()
  @pan = @pan.mix(goal, ease)
  @zoom = mix(@zoom, if subject is none { 0 } else { 1 }, ease)
}

// Pans just far enough to have all of a bird in clear sight. For a new subject, the move is spread
// over the time that's left.
pub fn Lens.keep_in_sight(edit self, bird: Vec2, framing: Framing, seconds: F32) {
  share = if seconds < @seconds_left { seconds / @seconds_left } else { 1 }
  @pan += framing.move_to_clear(@view(framing), bird, bird_reach) * share
  @seconds_left = max(@seconds_left - seconds, 0)
}

pub fn Lens.view(self, framing: Framing) -> Camera2d {
  whole = framing.whole
  Camera2d { top_left: whole.top_left + @pan, size: whole.size.mix(framing.close_up, @zoom) }
}
