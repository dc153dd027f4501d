// The ice on the surface, and the open water that it leaves. All lengths in the rules are whole
// centimeters.

pub const widest_sea = 24_000

// How far a floe reaches below the surface.
pub const draft = 340

// Floes never close up, so there is always a lead of open water this wide between two of them.
pub const lead = 600
pub const narrowest_floe = 800

// A distance from the left edge of the sea.
pub type Across = Int where 0 <= it <= widest_sea

pub data Floe { left: Across, right: Across } where left + narrowest_floe <= right

pub fn Floe.width(self) -> Int { @right - @left }

// A floe's two edges count as open water.
pub fn Floe.covers(self, x: Across) -> Bool { @left < x < @right }

fn are_apart(a: Floe, b: Floe) -> Bool { a.right + lead <= b.left or b.right + lead <= a.left }

fn are_all_apart(floes: [Floe]) -> Bool {
  every i in 0..floes.size {
    every j in 0..floes.size { i == j or are_apart(floes[i], floes[j]) }
  }
}

pub type Ice { pub readonly floes: List<Floe> }
  claim are_all_apart(@floes)

pub fn Ice.new() -> Ice { Ice { floes: [] } }

// Returns none if any two of the floes are too close together.
pub fn Ice.from_floes(floes: [Floe]) -> Ice? {
  claim (result is none) == any i in 0..floes.size {
    any j in 0..i {
      max(floes[i].left, floes[j].left) - min(floes[i].right, floes[j].right) < lead
    }
  }

  claim if result is some(ice) { ice.floes == floes }

  if are_all_apart(floes) { Ice { floes } } else { none }
}

pub fn Ice.is_open(self, x: Across) -> Bool {
  claim result == every floe in @floes { x <= floe.left or x >= floe.right }

  not @floes.any(floe => floe.covers(x))
}

// The nearest place where a bird could come up.
pub fn Ice.nearest_opening(self, x: Across) -> Across {
  claim @is_open(result)
  claim every other: Across {
    if @is_open(other) { (result - x).abs() <= (other - x).abs() }
  }

  overhead = @floes.first_where(floe => floe.covers(x)) else return x
  if x - overhead.left <= overhead.right - x { overhead.left } else { overhead.right }
}
