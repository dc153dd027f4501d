// All the birds. On each tick they make their wishes, the sea grants what it can, and those that
// are near enough to a fish strike at it.
import shading { Vec2, mix, sign, smoothstep, vec2 }
import ../rules/diver { Diver, Wish, full_lungs, is_heeded }
import ../rules/ice { Floe, Ice }
import ../rules/sea { Sea }
import ../rules/stock { Stock, full_beak }
import ./bird { Bird }
import ./cliff
import ./day
import ./dice { Dice }
import ./ledger { Account, account_of, brought_home, has_digested, has_not_grown, is_accounted_for }
import ./parent { Parent }
import ./plan { Success }
import ./shoals { Shoals }
import ./units { across_at, meters, place_of }

// How near a fish has to be for a bird to seize it, and how far apart birds like to float.
const reach = 0.8
const elbow_room = 4.2

const birds_per_chick = 4

// Something that leaves a trace in the water.
pub type Event = caught(at: Vec2) | splashed(at: Vec2)

// A bird has the same number in `birds`, in the sea and in the stock. `closing` has the stretches
// of the surface that ice is about to cover, where no bird will start a dive.
pub type Colony {
  pub readonly sea: Sea,
  pub readonly birds: List<Bird>,
  pub closing: List<Floe> = [],
  sea_width: F32,
}
  claim @birds.size == @sea.divers.size

// Each bird has a beak, and knows where it caught a fish just when there is one in it.
pub spec fn Colony.agrees_with(self, stock: Stock) -> Bool {
  stock.beaks.size == @birds.size
    and every number, bird in @birds { (bird.last_catch is none) == (stock.beaks[number] == 0) }
}

pub spec fn Colony.account(self, bird: Int, stock: Stock) -> Account {
  account_of(@birds[bird], @sea.divers[bird], stock.beaks[bird])
}

pub fn Colony.new(sea_width: F32, count: Size, edit dice: Dice) -> Colony {
  claim result.birds.size == count and every bird in result.birds { bird.last_catch is none }

  var sea = Sea(Ice()), birds = List<Bird>()
  for k in 0..count {
    x = sea_width * (F32(k) + 0.5) / F32(count)
    sea.add_bird(across_at(x), dice.between(0, F32(full_lungs)).to_int_clamped(0, full_lungs))
    var bird = Bird(x, sea_width, edit dice)
    if (k + 1) % birds_per_chick == 0 {
      bird.parent = Parent(cliff.chick_place(k / birds_per_chick, sea_width))
    }

    birds.push(bird)
  }

  Colony { sea, birds, sea_width }
}

pub fn Colony.place(self, bird: Int) -> Vec2 {
  diver = @sea.divers[bird]
  place_of(diver.spot) - vec2(0, meters(diver.height))
}

pub fn Colony.parents(self) -> List<Parent> { @birds.filter_map(bird => bird.parent) }

pub fn Colony.places_under_water(self) -> List<Vec2> {
  @sea.divers.filter(diver => diver.is_under()).map(diver => place_of(diver.spot))
}

pub fn Colony.place_ice(edit self, take ice: Ice) -> Int? { @sea.place_ice(ice) }

pub fn Colony.step(edit self, edit shoals: Shoals, time: F32, edit dice: Dice) -> List<Event> {
  proved require @agrees_with(shoals.stock)
  claim @agrees_with(shoals.stock)
  claim every bird, after in @birds { has_digested((old @birds)[bird], after) }
  claim every bird in 0..@birds.size {
    is_accounted_for((old self).account(bird, old shoals.stock), @account(bird, shoals.stock))
  }

  wishes = @wishes(shoals, time, edit dice)
  @carry_out(wishes, edit shoals, edit dice)
}

fn Colony.wishes(edit self, shoals: Shoals, time: F32, edit dice: Dice) -> List<Wish> {
  proved require @agrees_with(shoals.stock)
  claim @agrees_with(shoals.stock)
  claim every bird, after in @birds {
    before = (old @birds)[bird]
    has_digested(before, after) and brought_home(after) == brought_home(before)
  }

  for number, edit bird in @birds {
    bird.mind_chick(shoals.stock.beaks[number], @sea.ice, @sea_width, edit dice)
  }

  successes = @successes(shoals.stock)
  var wishes = List<Wish>()
  for bird in 0..@birds.size { wishes.push(@wish(bird, shoals, successes, time, edit dice)) }
  wishes
}

// The sea may refuse any of the wishes, so this goes by what each bird did.
fn Colony.carry_out(
  edit self,
  wishes: [Wish],
  edit shoals: Shoals,
  edit dice: Dice,
) -> List<Event> {
  proved require @agrees_with(shoals.stock)
  claim @agrees_with(shoals.stock)
  claim every bird, after in @sea.divers {
    is_heeded(wishes[bird], (old @sea.divers)[bird], after, @sea.ice)
  }

  claim every bird, after in @birds { has_not_grown((old @birds)[bird], after) }
  claim every bird in 0..@birds.size {
    is_accounted_for((old self).account(bird, old shoals.stock), @account(bird, shoals.stock))
  }

  before = copy @sea.divers
  @sea.step(wishes)
  var events = List<Event>()
  for bird in 0..@birds.size {
    invariant every done in 0..bird {
      is_accounted_for((old self).account(done, old shoals.stock), @account(done, shoals.stock))
    }

    invariant every later in bird..@birds.size {
      identical(@birds[later], (old @birds)[later])
        and shoals.stock.beaks[later] == (old shoals.stock.beaks)[later]
    }

    if @follow_through(bird, before[bird], edit shoals, edit dice) is some(event) {
      events.push(event)
    }
  }

  events
}

fn Colony.successes(self, stock: Stock) -> List<Success> {
  proved require @agrees_with(stock)
  claim never panics

  var successes = List<Success>()
  for bird, diver in @sea.divers {
    fish = stock.beaks[bird]
    if diver.is_under() or @birds[bird].is_away() or fish == 0 { continue }
    caught_at = @birds[bird].last_catch else panic("the fish came from somewhere")
    successes.push(Success { bird, x: meters(diver.spot.x), fish, caught_at })
  }

  successes
}

fn Colony.wish(
  edit self,
  number: Int,
  shoals: Shoals,
  successes: [Success],
  time: F32,
  edit dice: Dice,
) -> Wish {
  claim every bird, after in @birds { identical(after.parent, (old @birds)[bird].parent) }

  (diver, at, fish) = (@sea.divers[number], @place(number), shoals.stock.beaks[number])
  if diver.is_under() {
    prey = shoals.nearest(at, sight(at.y, time))
    return @birds[number].dive.wish(diver, @sea.ice, prey, fish == full_beak, @sea_width)
  }

  if @birds[number].fly(diver, @sea.ice, @sea_width) is some(flap) { return flap }

  @birds[number].watch(at.x, fish, successes, @sea_width, edit dice)
  is_ice_coming = @closing.any(floe => floe.covers(diver.spot.x))
  if is_ice_coming or not @birds[number].is_ready(diver, @sea.ice) {
    jostle = @jostle(number)
    return @birds[number].paddle(at.x, jostle, @sea.ice, @sea_width)
  }

  @birds[number].plunge(at.x, edit dice)
  @birds[number].dive.wish(diver, @sea.ice, none, false, @sea_width)
}

// How far a bird can see, which is less in the deep and at night.
fn sight(depth: F32, time: F32) -> F32 {
  mix(8, 6, smoothstep(10, 70, depth)) * mix(0.75, 1, day.daylight(time))
}

// Two birds in the very same place part by their numbers.
fn Colony.jostle(self, number: Int) -> F32 {
  var push: F32 = 0
  for other, diver in @sea.divers {
    if other == number or not diver.is_resting() { continue }
    gap = @place(number).x - meters(diver.spot.x)
    push += sign(if gap == 0 { F32(number - other) } else { gap })
      * smoothstep(elbow_room, 0, gap.abs())
  }

  push * 2.4
}

// Does what follows from a bird's move on this tick. `before` is the bird as it was until then.
fn Colony.follow_through(
  edit self,
  number: Int,
  before: Diver,
  edit shoals: Shoals,
  edit dice: Dice,
) -> Event? {
  proved require 0 <= number < @birds.size and shoals.stock.beaks.size == @birds.size
  proved require not (before.is_flying() and @sea.divers[number].is_under())
  claim has_not_grown((old @birds)[number], @birds[number])
  claim is_accounted_for(
    account_of((old @birds)[number], before, (old shoals.stock.beaks)[number]),
    @account(number, shoals.stock),
  )
  claim every other, bird in @birds {
    other == number
      or (identical(bird, (old @birds)[other])
        and shoals.stock.beaks[other] == (old shoals.stock.beaks)[other])
  }

  diver = @sea.divers[number]
  @birds[number].pass_time(diver)
  match (before.is_under(), diver.is_under()) {
    (false, true) => @go_under(number, edit shoals)
    (true, true) => @strike(number, edit shoals)
    (true, false) => @come_up(number, shoals, edit dice)
    (false, false) => {
      if before.is_flying() { @end_flap(number, edit shoals) }
      none
    }
  }
}

// A bird shows off its catch for the whole of its rest, and as it dives again it swallows whatever
// it hasn't given to its chick.
fn Colony.go_under(edit self, number: Int, edit shoals: Shoals) -> Event {
  shoals.swallow(number)
  @birds[number].forget_catch()
  :splashed(@place(number))
}

// A bird that's chasing seizes the nearest fish, if one is within its reach.
fn Colony.strike(edit self, number: Int, edit shoals: Shoals) -> Event? {
  if @sea.divers[number].effort != :chasing or not @birds[number].dive.can_strike() { return none }
  prey = try shoals.nearest(@place(number), reach)
  if not shoals.seize(prey, number) { return none }
  @birds[number].note_catch(prey.at)
  :caught(prey.at)
}

fn Colony.come_up(edit self, number: Int, shoals: Shoals, edit dice: Dice) -> Event {
  at = @place(number)
  @birds[number].come_up(at.x, shoals.stock.beaks[number], @sea_width, edit dice)
  :splashed(at)
}

// A flap may end at the burrow, and then the fish that the chick takes leave the beak.
fn Colony.end_flap(edit self, number: Int, edit shoals: Shoals) {
  given = @birds[number].end_flap(@sea.divers[number], shoals.stock.beaks[number])
  shoals.hand_over(number, given)
}
