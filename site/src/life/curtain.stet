// The traces that dives leave in the water. They're only for the viewer, and no bird sees them.
import shading { Vec2 }
import ./colony { Colony, Event }
import ./units { place_of, tick_seconds, ticks_per_second }

// How long a track hangs in the water, and how long a splash lasts.
pub const lasting_seconds = 70
pub const splash_seconds = 1.5

pub const ticks_per_strand = 4

// A short piece of one bird's track. `born` is the time at which the bird reached `to`. `effort`
// is the price that it was paying, since a bird that works harder sheds more bubbles.
pub data Strand { from: Vec2, to: Vec2, born: F32, effort: F32 }

pub data Mark { at: Vec2, born: F32 }

// Each list runs from the oldest to the newest. `ends` has the end of each bird's track so far.
pub type Curtain {
  pub readonly strands: List<Strand> = [],
  pub readonly catches: List<Mark> = [],
  pub readonly splashes: List<Mark> = [],
  ends: List<Vec2>,
}

pub fn Curtain.new(birds: Size) -> Curtain { Curtain { ends: List.filled(birds, Vec2.zero()) } }

// `events` are the ones of this tick.
pub fn Curtain.record(edit self, colony: Colony, events: [Event], tick: Int) {
  time = F32(tick) * tick_seconds
  for event in events {
    match event {
      :caught(at) => @catches.push(Mark { at, born: time })
      :splashed(at) => @splashes.push(Mark { at, born: time })
    }
  }

  if tick % ticks_per_strand == 0 { @extend_tracks(colony, time) }
  if tick % ticks_per_second == 0 { @forget(time) }
}

fn Curtain.extend_tracks(edit self, colony: Colony, time: F32) {
  for bird, diver in colony.sea.divers {
    (from, to) = (@ends[bird], place_of(diver.spot))
    if from.y > 0 or to.y > 0 {
      @strands.push(Strand { from, to, born: time, effort: F32(diver.effort.price) })
    }

    @ends[bird] = to
  }
}

fn Curtain.forget(edit self, time: F32) {
  @strands.retain(strand => time - strand.born < lasting_seconds)
  @catches.retain(mark => time - mark.born < lasting_seconds)
  @splashes.retain(mark => time - mark.born < splash_seconds)
}
