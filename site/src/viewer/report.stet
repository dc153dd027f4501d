// What the page says in words and figures about the stage.
import ./portrait { Portrait }
import ./stage { Stage }

// `top` is how far down the window the mark is, in percent.
pub data DepthMark { key meters: Int, top: F64 }

pub data Report {
  tally: Text = "",
  chicks: Text = "",
  warning: Text = "",
  marks: List<DepthMark> = [],
  followed: Portrait? = none,
  is_paused: Bool = false,
  is_fast: Bool = false,
  shows_plans: Bool = false,
  has_room_for_ice: Bool = true,
  has_melted_ice: Bool = false,
}

pub fn Report.about(stage: Stage) -> Report {
  Report {
    tally: tally(stage),
    chicks: chicks(stage),
    warning: warning(stage),
    marks: depth_marks(stage),
    followed: stage.followed.map(bird => Portrait.about(bird, stage.world)),
    is_paused: stage.is_paused,
    is_fast: stage.is_fast,
    shows_plans: stage.shows_plans,
    has_room_for_ice: stage.world.pack.roomiest_place() is not none,
    has_melted_ice: not stage.world.pack.melted.is_empty(),
  }
}

fn tally(stage: Stage) -> Text {
  (divers, stock) = (stage.world.colony.sea.divers, stage.world.shoals.stock)
  diving = divers.count(diver => diver.is_under())
  (resting, flying) =
    (divers.count(diver => diver.is_resting()), divers.count(diver => diver.is_flying()))
  caught = stock.eaten + stock.beaks.sum()
  "{diving} diving · {resting} resting · {flying} flying · {caught.with_commas()} fish caught"
}

fn chicks(stage: Stage) -> Text {
  burrows = stage.world.colony.parents().map(parent => parent.burrow)
  hungry = burrows.count(burrow => burrow.is_hungry())
  fledged = burrows.sum(burrow => burrow.fledged)
  "{hungry} of {burrows.size} chicks hungry · {fledged.with_commas()} fledged"
}

fn warning(stage: Stage) -> Text {
  if stage.world.pack.slabs.all(slab => slab.waits_for is none) { return "" }
  "The ice is waiting. It would strand the bird that's ringed in red."
}

fn depth_marks(stage: Stage) -> List<DepthMark> {
  view = stage.view()
  [20, 40, 60].map(meters => DepthMark {
    meters,
    top: F64((F32(meters) - view.top_left.y) / view.size.y * 100),
  })
}
