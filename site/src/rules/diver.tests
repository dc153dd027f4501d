import ./ice { ice_from }

fn Diver.push(edit self, across: Int, down: Int, effort: Effort, ice: Ice) {
  to = Spot { x: @spot.x + across, depth: @spot.depth + down }
  @act(:swim(to, effort), ice)
}

fn one_floe() -> Ice { ice_from(5000, 23_000) }

fn ticks_of_rest(take diver: Diver) -> Int {
  var ticks = 0
  while not diver.can_dive(Ice()) {
    diver.act(:rest(diver.spot.x), Ice())
    ticks += 1
  }

  ticks
}

fn after_diving_to(depth: Depth) -> Diver {
  var diver = Diver.afloat(1000, full_lungs)
  while diver.spot.depth < depth { diver.push(0, 10, :descending, Ice()) }
  while diver.is_under() { diver.push(0, -10, :returning, Ice()) }
  diver
}

test "each kind of swimming has its own price" {
  var diver = Diver.afloat(1000, full_lungs)
  diver.push(5, 20, :descending, Ice())
  diver.push(-10, 1, :chasing, Ice())
  diver.push(3, -4, :returning, Ice())
  expect diver.spending == Spending { descending: 50, chasing: 33, returning: 7 }
  expect diver.air == 24_000 - 90
}

test "a bird that only wants to go down is turned back at 80 meters, and surfaces empty" {
  var diver = Diver.afloat(1000, full_lungs), lowest = 0
  diver.push(0, 20, :descending, Ice())
  while diver.is_under() {
    lowest = max(lowest, diver.spot.depth)
    diver.act(:swim(Spot { x: 1000, depth: lowest + 20 }, :descending), Ice())
  }

  expect lowest == 8000 and diver.air == 0
}

test "a bird that swims on under a floe comes back to its edge" {
  ice = one_floe()
  var diver = Diver.afloat(5000, full_lungs)
  for _ in 0..30 { diver.push(0, 20, :descending, ice) }
  while diver.effort != :returning { diver.push(20, 0, :chasing, ice) }
  expect diver.spot.x > 10_000

  while diver.is_under() { diver.act(:rest(0), ice) }
  expect diver.spot.x == 5000
}

test "a bird can't dive short of breath, or through a floe" {
  var tired = Diver.afloat(1000, full_lungs - 1), standing = Diver.afloat(5001, full_lungs)
  tired.push(0, 20, :descending, one_floe())
  standing.push(-1, 20, :descending, one_floe())
  expect not tired.is_under() and not standing.is_under()
}

test "a dive three times as long takes three times the rest" {
  expect ticks_of_rest(after_diving_to(2000)) == 200
  expect ticks_of_rest(after_diving_to(6000)) == 600
}

test "a floating bird goes where it wishes, but only 10 centimeters in a tick" {
  var diver = Diver.afloat(1000, 0), places = List<Int>()
  for x in [1007, 24_000, 0, 997, 997] {
    diver.act(:rest(x), Ice())
    places.push(diver.spot.x)
  }

  expect places == [1007, 1017, 1007, 997, 997]
}

test "a stroke is 1 to 40 centimeters long, and any other wish turns a diver back" {
  for (across, down, is_granted) in [(0, 1, true), (15, 25, true), (16, 25, false), (0, 0, false)] {
    var diver = Diver.afloat(1000, full_lungs)
    diver.push(0, 40, :descending, Ice())
    diver.push(across, down, :chasing, Ice())
    expect diver.effort == if is_granted { Effort.chasing } else { :returning }
  }
}

fn Diver.flap(edit self, across: Int, up: Int, ice: Ice) {
  @act(:fly(Aloft { x: @spot.x + across, height: @height + up }), ice)
}

test "a bird flies at most 40 centimeters in a tick, and breathes as if it were resting" {
  var diver = Diver.afloat(1000, 6000)
  diver.flap(15, 25, Ice())
  diver.flap(16, 25, Ice())
  diver.flap(-40, 0, Ice())
  expect (diver.spot.x, diver.height, diver.air) == (975, 25, 6090)
}

test "a bird takes off from a floe, but only lands in open water" {
  var diver = Diver.afloat(5030, full_lungs)
  diver.flap(0, 10, one_floe())
  diver.flap(-29, -10, one_floe())
  expect (diver.spot.x, diver.height) == (5030, 10)
  diver.flap(-30, -10, one_floe())
  expect diver.is_resting() and diver.spot.x == 5000
}

test "a flying bird can't dive or paddle, and a floating one can't skim along as if it flew" {
  var flying = Diver.afloat(1000, full_lungs), floating = Diver.afloat(1000, full_lungs)
  flying.flap(0, 1, Ice())
  flying.push(0, 20, :descending, Ice())
  flying.act(:rest(2000), Ice())
  floating.flap(40, 0, Ice())
  expect flying.is_flying() and flying.spot == floating.spot and floating.spot.x == 1000
}

test "a diver that wishes to fly is only turned back" {
  var diver = Diver.afloat(1000, full_lungs)
  diver.push(0, 20, :descending, Ice())
  diver.flap(0, 10, Ice())
  expect diver.is_under() and diver.effort == :returning and diver.height == 0
}
