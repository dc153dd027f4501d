// What the viewer can ask for with a button or a key.

// `repeats` says whether it's done again and again while its key is held down.
pub table Command    | label: Str                   | keys: Str | repeats: Bool {
  pause              | "Pause"                      | "p"       | false
  hurry              | "Hurry"                      | "h"       | false
  plans              | "Plans"                      | "l"       | false
  follow             | "Follow a bird"              | "f"       | false
  add_ice            | "Add ice"                    | "i"       | false
  melt_or_bring_back | "Melt ice, or bring it back" | "m"       | false
  ice_left           | "Slide the ice left"         | "left"    | true
  ice_right          | "Slide the ice right"        | "right"   | true
  fish_down          | "Send the fish down"         | "down"    | true
  fish_up            | "Bring the fish up"          | "up"      | true
}
