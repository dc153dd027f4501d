// The story of the one bird that the viewer is following.
import ../life/parent { Errand }
import ../life/plan { Plan }
import ../life/units { ticks_per_second }
import ../rules/burrow { Burrow, fish_to_fledge, full_belly }
import ../rules/diver { Diver, air_to_return, breath, full_lungs }
import ../rules/ice { Ice }
import ../world { World }

// There are enough for the widest sea.
const names: List<Text> = """
  Alda Birk Dagny Eyvind Frida Gunnar Hedda Ivar Jorun Kari Leif Magni Nanna Odd Petra Ragna Sindri
  Tove Ulf Vigdis Ylva Aske Brynja Dufa Embla Finn Groa Hakon Idun Jens Katla Lunde Mist Njal Oda
  Pal Runa Sula Teitur Unn Vali Yrsa Arne Bodil Drifa Egil Freyja Gisli Hulda Inga Jon Kolur
  """.words()
  .list()
  .map(name => Text(name))

// A part of one breath. Under water, a bird's shares add up to its full lungs.
pub data Share { key label: Text, class: Literal, air: Int }

// `chick` is none for a bird that isn't a parent.
pub data Portrait { name: Text, doing: Text, plan: Text, chick: Text?, shares: List<Share> }

pub fn Portrait.about(number: Int, world: World) -> Portrait {
  (diver, ice) = (world.colony.sea.divers[number], world.colony.sea.ice)
  bird = world.colony.birds[number]
  Portrait {
    name: names[number],
    doing: doing(diver, world.shoals.stock.beaks[number], bird.parent?.errand else :fishing),
    plan: reason(bird.plan),
    chick: bird.parent.map(parent => news_of_chick(parent.burrow)),
    shares: shares(diver, ice),
  }
}

fn doing(diver: Diver, fish: Int, errand: Errand) -> Text {
  beak = if fish == 0 { "an empty beak" } else { "{fish} fish" }
  match errand {
    :flying_home => return "Flying home, with {beak}"
    :feeding => return "At the burrow, feeding its chick"
    :flying_back => return "Flying back, with {beak}"
    :scouting => return "Scouting, with {beak}"
    :fishing | :deciding => {}
  }

  if not diver.is_under() {
    seconds = (full_lungs - diver.air).ceil_div(breath * ticks_per_second)
    return if seconds > 0 { "Resting for {seconds} s more, with {beak}" } else { "Ready to dive" }
  }

  depth = diver.spot.depth / 100
  match diver.effort {
    :descending => "Going down, at {depth} m"
    :chasing => "Hunting at {depth} m, with {beak}"
    :returning => "Coming back from {depth} m, with {beak}"
  }
}

fn reason(plan: Plan) -> Text {
  why = match plan.source {
    :probe => "on a guess"
    :own_catch => "where it last caught a fish"
    :neighbor(teacher) => "copying {names[teacher]}"
  }

  "Plan: {plan.place.y.to_fixed(0)} m, {why}"
}

fn news_of_chick(burrow: Burrow) -> Text {
  "Chick: {burrow.belly()} of {full_belly} in its belly · has had {burrow.had} of {fish_to_fledge}"
}

fn shares(diver: Diver, ice: Ice) -> List<Share> {
  if not diver.is_under() {
    return [Share { label: "Air in its lungs", class: "spare", air: diver.air }]
  }

  reserve = air_to_return(diver.spot, ice)
  [
    Share { label: "Needed to get back", class: "reserve", air: reserve },
    Share { label: "To spare", class: "spare", air: diver.air - reserve },
    Share { label: "Spent coming back", class: "returning", air: diver.spending.returning },
    Share { label: "Spent chasing", class: "chasing", air: diver.spending.chasing },
    Share { label: "Spent going down", class: "descending", air: diver.spending.descending },
  ]
}
