// A burrow, and the chick that has it now. The claims write their numbers out as README.md gives
// them, so that a slip in a constant is caught too.

pub const full_belly = 4
pub const fish_to_fledge = 9
const ticks_per_fish = 1200
pub const full_grown = fish_to_fledge * ticks_per_fish

// `had` counts the fish that this chick has been given, and `growth` the ticks that it has spent
// digesting them. `fledged` counts the chicks that came before it.
pub type Burrow {
  pub readonly had: Int = 0,
  pub readonly growth: Int = 0,
  pub readonly fledged: Int = 0,
}
  // A chick only grows on fish that it has had, and it leaves as soon as it's full grown.
  claim 0 <= @growth <= @had * 1200 and @growth < 9 * 1200 and @had <= 9 and @fledged >= 0
  // No belly holds more than 4 fish.
  claim @had - @growth / 1200 <= 4

pub fn Burrow.new() -> Burrow {
  claim result.had == 0 and result.growth == 0 and result.fledged == 0

  Burrow {}
}

// This counts the fish that is being digested.
pub fn Burrow.belly(self) -> Int {
  claim result == @had - @growth / 1200 and 0 <= result <= 4

  @had - @growth / ticks_per_fish
}

pub fn Burrow.is_hungry(self) -> Bool { @belly() == 0 }

// How many fish the chick could take now.
pub fn Burrow.room(self) -> Int { min(full_belly - @belly(), fish_to_fledge - @had) }

// Returns how many of the fish the chick takes, which is as many as it can.
pub fn Burrow.feed(edit self, offered: Size) -> Size {
  claim result <= offered and @had == old @had + result
  claim result == offered or @belly() == 4 or @had == 9
  claim @growth == old @growth and @fledged == old @fledged

  taken = min(offered, @room())
  @had += taken
  taken
}

// Spends one tick.
pub fn Burrow.digest(edit self) {
  claim if old @is_hungry() {
    self == old self
  } else if @fledged == old @fledged {
    @growth == old @growth + 1 and @had == old @had
  } else {
    // A chick that fledges has just finished its ninth fish, and an empty one takes its place.
    old @had == 9
      and old @growth + 1 == 9 * 1200
      and @fledged == old @fledged + 1
      and @had == 0
      and @growth == 0
  }

  if @is_hungry() { return }
  @growth += 1
  if @growth == full_grown { self = Burrow { fledged: @fledged + 1 } }
}
