// What the viewer can ask for with a button or a key.

pub table Command | label: Str            | keys: Str {
  pause           | "Pause"               | "p"
  hurry           | "Hurry"               | "h"
  plans           | "Plans"               | "l"
  follow          | "Follow a bird"       | "f"
  add_ice         | "Add ice"             | "i"
  melt_ice        | "Melt ice"            | "m"
  ice_left        | "Slide the ice left"  | "left"
  ice_right       | "Slide the ice right" | "right"
  fish_down       | "Send the fish down"  | "down"
  fish_up         | "Bring the fish up"   | "up"
}
