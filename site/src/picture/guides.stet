// Shows the viewer where the sea ends, what they are holding, and why the ice won't go where they
// put it.
import shading { rgb, smoothstep, vec2, white }
import ../life/pack { Slab }
import ../life/school { school_radii }
import ../life/units { meters }
import ../rules/ice { draft }
import ../viewer/stage { Stage }
import ../world { World }
import ./floes { freeboard }
import ./ink { Ink }

const alarm = rgb(1, 0.12, 0.08)

// A side is marked this many meters inside it, so that it shows even if the sea fills the window.
pub const side_inset = 0.6
const marker_color = rgb(0.8, 0.88, 0.95)

pub fn sketch(edit ink: Ink, stage: Stage) {
  for x in [side_inset, stage.world.width - side_inset] { sketch_side(edit ink, x) }
  for slab in stage.world.pack.slabs {
    if not slab.is_settled() { sketch_wanted_ice(edit ink, slab, stage.world) }
  }

  sketch_grip(edit ink, stage)
}

// A pale pole, whose mooring line fades away into the deep.
fn sketch_side(edit ink: Ink, x: F32) {
  ink.line(vec2(x, -3), vec2(x, 1), marker_color.with_alpha(0.85), weight: 3)
  for k in 0..11 {
    top = 1.8 + F32(k) * 4
    color = marker_color.with_alpha(smoothstep(52, -20, top) * 0.25)
    ink.line(vec2(x, top), vec2(x, top + 2.4), color, weight: 2)
  }
}

fn sketch_wanted_ice(edit ink: Ink, slab: Slab, world: World) {
  top_left = vec2(meters(slab.wanted.left), -freeboard)
  bottom_right = vec2(meters(slab.wanted.right), meters(draft))
  bird = slab.waits_for else {
    ink.dashed_box(top_left, bottom_right, white.with_alpha(0.8))
    return
  }

  // The bird that the ice is waiting for is ringed, and tied to the opening that it needs.
  at = world.colony.place(bird)
  opening = meters(world.colony.sea.ice.nearest_opening(world.colony.sea.divers[bird].spot.x))
  ink.dashed_box(top_left, bottom_right, alarm.opaque())
  ink.ring(at, vec2(3, 3), alarm.opaque(), weight: 2.5)
  ink.line(at, vec2(opening, 0), alarm.opaque(), weight: 2, is_dashed: true)
}

fn sketch_grip(edit ink: Ink, stage: Stage) {
  color = white.with_alpha(if stage.is_holding() { 0.6 } else { 0.25 })
  match stage.grip() {
    some(:school(number, _)) => {
      school = stage.world.shoals.schools[number]
      ink.ring(
        if stage.is_holding() { school.center } else { school.seen_at() },
        school_radii,
        color,
      )
    }
    some(:floe(slab, _)) | some(:edge(slab, ..)) | some(:new_floe(slab, _)) => {
      floe = stage.world.pack.slabs[slab].placed else return
      for x in [meters(floe.left), meters(floe.right)] {
        ink.line(vec2(x, -3.5), vec2(x, 5), white.with_alpha(0.85), weight: 3)
      }
    }
    else => return
  }
}
