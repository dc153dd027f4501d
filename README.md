# One Breath Down

This is a world to watch and play with in a browser. Puffins float on a cold sea and dive for sand
eels, each with one breath for going down, chasing and coming back. No bird knows where the schools
are, so it dives where it last caught something, copies a neighbor, or guesses. The dives leave
silver tracks and the catches leave golden glints, and the water fills with a picture of where the
food has been. You can move the fish and the ice, and see how the birds and their chicks cope.

## Running it

It's written in Stet, and needs a browser that has WebGPU.

    stet run     # serves it at http://127.0.0.1:8080
    stet prove   # proves the claims
    stet test    # runs the tests, some of them in Chromium

**Try this first.** Soon after the page opens, press the down arrow 12 times, which sends the
schools to the bottom, and press H to hurry. Within 40 seconds, the count at the top left shows that
most of the chicks are hungry. Now press the up arrow 8 times, and watch the birds find the fish
again.

| To | Do this |
|-|-|
| Move the fish | Drag a school, or press the up or down arrow to move them all. |
| Move the ice | Drag a floe or one of its ends, or press the left or right arrow to slide them all. |
| Make ice | Drag along open water, or press Add ice (I). |
| Clear the ice | Press Melt ice (M), and press it again to bring the ice back. |
| Follow a bird and see its air | Tap it, tap its chick, or press Follow a bird (F). |
| See where each bird means to dive, and why | Turn on Plans (L). |
| Change the pace | Turn on Pause (P) or Hurry (H). |

## The rules

A rule that's **proved** holds whatever the birds wish for and wherever the viewer asks for ice. One
that's **only tested** has held in the cases that the tests try. There are 60 ticks in a second, and
a day lasts four minutes.

### Air

Air is in whole units, and a breath is 24,000 of them. A centimeter costs 2 going down, 3 chasing
and 1 coming back, where distance across and distance down are added together. A stroke of legal
length is 1 to 40 centimeters in one tick.

These are proved:

- **No bird drowns.** A bird under water always has enough air to reach open water, and is never
  inside a floe. It only comes up in open water.
- **The rules turn no bird back early.** The sea gives a bird any stroke of legal length that it
  asks for, if that ends clear of the ice and leaves it the air to return. That includes a rested
  bird's first stroke in open water. Any other wish turns a diver back, and moves it nearer to open
  water. It then pays the price of coming back for the rest of the dive.
- **Every dive ends.** Each tick under water costs at least one unit, at the price of the stroke.
  What's left and what's been spent on each kind of swimming always add up to one breath.
- **A dive that spends more air needs more rest,** however short it was. A bird gets back 30 units a
  tick whenever it isn't under water. It only dives from open water, on a full breath, and never
  from the air.
- **A floating bird moves at most 10 centimeters in a tick,** toward where it wishes to be, unless
  it takes off.
- **A bird flies at most 40 centimeters in a tick,** across and up added together, and lands only in
  open water. The sea gives it any such move that it asks for, from a floe too, if that doesn't end
  on the ice.

### Fishing

These are proved:

- **Each fish is caught by at most one bird.** Only a swimming fish can be caught, and it stays with
  that bird until it's eaten. Every fish that has hatched is counted once, as swimming, held or
  eaten. A catch, a meal, a feeding or a hatching leaves all the other fish and beaks as they were.
- **A caught fish is eaten by the bird that caught it, or by that bird's chick.** A beak is emptied
  as its bird dives. On any other tick, the bird's own chick gains just as many fish as the beak
  loses, and it gets no others.
- **A bird that has fish in its beak knows where it caught one,** even if it's refused a dive.

All that the birds decide is only tested, in seas from 60 to 236 meters wide, with many seeds:

- A bird probes, goes back to a catch, or copies any neighbor whose beak is fuller than its own. It
  paddles into place, steers around ice, and finds a school again after that's moved.
- It sees the nearest fish in range, and less far at night. It only catches one that's beside it.
- It turns back with a margin of air, or with a full beak, and may curve a few meters deeper as it
  does, at the price of coming back.
- It stays inside the sea. A diver that has been against a side for 1.5 seconds of one dive gives
  up, and one that's running out of spare air edges away. So none stays there for more than 5
  seconds, and birds still feed there.
- Every bird goes on diving and catching fish through a day and a night.

### Parents and chicks

Every fourth bird is a parent, and has one chick in its own burrow. The cliff is behind the sea, and
takes no room from it. A chick with an empty belly is hungry, but it never dies.

These are proved:

- **No belly holds more than 4 fish,** counting the one that's being digested, **and every chick
  that fledges has digested exactly 9.** A chick takes as many of the fish that it's offered as
  those two limits allow.
- **A chick digests and grows on just the ticks that it starts with a fish in its belly,** for 20
  seconds a fish. It fledges when the last is digested, and a new, empty chick has the burrow.

These are only tested, and so is which birds are parents:

- After each dive a parent floats for 3 seconds, and then decides, once. If it has fish and its
  chick has room, it flies home. If its beak is empty, its chick is hungry and it hasn't copied
  anyone since the dive, it scouts. Otherwise it carries on as any bird does.
- At the burrow it offers its fish, and stays for a second. It then flies back to the open water
  nearest to its plan, even if ice has since covered the place where it meant to land. After every
  third feeding it scouts instead, and that count runs on from one chick to the next.
- A scout flies to open water that's picked evenly from the whole sea, and dives there on a guess,
  copying nobody. A bird in the air or at the burrow neither copies nor is copied.
- A sea starts with new chicks. It has run for 35 seconds when it's first shown, so by then some of
  them have had a meal.
- A laptop's sea fledges at least 12 chicks in 8 minutes, and at most 3 if the schools are sent to
  the bottom as the page opens. Sent down later, they may climb back within reach at night.

### Schools

These are all only tested:

- Fish flee from birds. A hunted school thins out and sinks, and later grows back. All the schools
  climb at night.
- However a school is moved, paused or not, it stays whole and goes where it's put, down to 75
  meters. No fish is less than 3 meters down, below 81, or more than 3 past a side.
- A school is held where its fish are seen, even if they're still on their way.
- In a pause, a drag or an arrow key carries the fish from where they are, and the school gathers
  there when the pause ends. If it's drawn out, any fish that would leave the sea rejoin the rest.

### Ice

A floe reaches 3.4 meters down, and is at least 8 meters wide. These are proved:

- **Ice can't be placed where it would strand a bird or hit a diver.** The sea refuses a layout of
  floes for no other reason, so never for a flying bird, and a refusal changes nothing.
- **Floes never run into each other,** or come within 6 meters of each other or of the sides.
- **Unless the ice is waiting for a diver, every floe gets to where it was sent.** On each tick when
  no floe is waiting for one, every sliding floe gets nearer. A new floe may also wait for one
  that's still sliding by, and then appears.
- **Sliding all the ice sends every floe the whole way, at its own width.** A floe is only sent less
  far to stop 6 meters from the side, or from where the floe ahead of it stops.
- **Dragging or stretching one floe changes no other,** so it can't push its neighbor.
- **Pulling a floe's end outward doesn't narrow it,** below the width at which it was picked up or
  the width that it was last given, whichever is less.
- **A new floe starts out overlapping the drag that froze it,** and 6 meters clear of all the water
  that any other has still to cross. A drag that freezes nothing changes nothing.

These are only tested:

- The sea has just the floes that the viewer has placed, and a dragged one stops at its neighbor.
- A floe only waits for a diver that it would itself strand or hit, and that bird gets out of the
  way in the end. Meanwhile the bird is ringed in red, and the floe's place is outlined in red.
- An arrow key asks for 6 meters, and quick presses add up. A floe waits for no floe but the one
  just ahead of it, so if one waits for a bird, those behind it wait too. They all then finish the
  move.
- A pull makes a floe that much wider than it was when it was picked up, or as much as there's room
  for. With no room, it keeps its width. A waiting floe that has been pushed narrower is still drawn
  at its old width, but a pull only gets back the water that other floes have left.
- A floe that's pulled partway through a slide stops early, where it's held, and the others finish
  theirs. It only slides on to make way for floes that were sent after it, or to have room at the
  end that's pulled, and then no farther than it must.
- A drag along open water freezes it, as far as the next floe, if it reaches water with room for
  one. That rules out the 6 meters beside a floe or a side, and all that's beyond the poles. So a
  drag that starts within 6 meters of a resting floe and heads across it makes no ice.
- Water that a moving floe has still to cross is frozen by a drag that's held until it has gone by.

### Melting

These are proved:

- **Melting always clears the ice, and the ice that comes back is the ice that melted.** The sea
  remembers the latest melt, with every floe at the place and the width that it was last given, even
  if it was on its way there or waiting for a bird. The next press brings back those and no others.
  Each is in its place at once, in a pause too, or else is waiting for a diver.
- **No tick, slide or stretch changes what's remembered,** so it lasts for any length of time, and
  the arrow keys don't move it. A new floe clears it.
- **Neither press moves a bird or a fish,** or changes any bird's air, catch or chick. So floating
  birds are left standing on a floe that comes back.

These are only tested:

- A floe that has to wait for a diver appears in its place afterward, and the others don't wait with
  it. In a pause the bird holds still, so the floe waits until the sea runs again.
- The button and M make one press each. After a melt the button reads "Bring ice back", and no
  button moves when its words change.
- Either press lets go of any ice or open water that the pointer is holding, but not of a school.

### The page

It's proved that **a new window shape leaves Pause, Hurry and Plans as they were.** All else about
the pointer, the keys, the camera, the words and the picture is only tested:

- A press within 2 meters of a fish picks up its school, unless it's on a floe or less than 3 meters
  down. Any other press within 6 meters of the surface works the ice, and a floe that's on its way
  can also be held by its outline. Water that's more than 8 meters from any fish picks up no school.
- The help lists the keys, and only the arrows repeat when they're held.
- The page starts paused if your device asks for less motion. Schools and floes can still be moved
  in a pause.
- The whole sea is shown from far enough back that the deepest fish are above the hint and the
  toolbar, so most windows also show a strip of water beyond each side. A pale pole and its mooring
  line mark each side. The chicks are clear of the page's words.
- From a second after a bird is chosen, all of it is in the window, in the air too, and clear of its
  card and the toolbar. The card stays in one place, and a parent's also says how its chick is
  doing.
- During a drag the camera only moves if it must to keep that bird in sight, and doesn't carry the
  held thing along.

The page measures its own card and footer for this, and is tested in 42 sizes of window. Its tests
look for the water, birds, chicks, fish, tracks, bubbles, glints, spray, ice and overlays where a
twin of the world says that they should be.

## Where the proofs stop

The proofs cover each tick of the whole world, and nothing but a tick moves a bird, changes who has
a fish or changes a chick. It's also proved that moving a bird or a floe on by one tick never stops
the world with an error. They leave these out:

- They take some numbers from the code, so those are only tested: the prices of the strokes, their
  legal length, the 10 centimeters, the 6 meters and the 3.4 meters.
- They would let a floe wait for any bird that's under water, for as long as it's there.
- They don't say what a bird chooses. Its own mind may turn it back early, and also says which kind
  of swimming a stroke is, so one that says it's coming back needn't be heading up. Nor is it proved
  that a parent ever flies home, or is at the burrow when it feeds.
- They know a fish only by its number, which passes to a hatchling once the fish is eaten. So they
  say nothing of where a school swims or is dragged.
- They only look at where each stroke ends, and not at the water along it.

The rest of a tick has these **checks at run time**, and so does the viewer's handling of the sea. A
failure would stop the world, and no test has made one fail.

- The number of a bird, a fish, a school or a floe is in range, wherever that isn't proved.
- The sea gets one wish for each bird, and only an eaten fish's number is hatched again.
- A parent hands over no more fish than it holds, and no flight is aimed above 24 meters.
- A floe that's frozen, slid or stretched fits in the room that's found for it, and the search for
  the roomiest place has a stretch of water to look at.

## Limits

- Turning a phone, or any other large change in the window's shape, starts a new sea. The viewer's
  floes, melted or not, and schools are lost with the old one, and so are its chicks.
- It takes a pointer to move just one school or floe, move a school sideways, stretch a floe, choose
  where ice goes, or pick a bird to follow.
- The birds can't follow the fish that spill past a side.
- The followed bird, the chicks and the deepest schools are kept clear in windows from 320x568 or
  568x320 up. The warning about the ice, and on a phone the key to the plans, may lie over the
  deepest fish.
- On a touch screen 320 pixels wide, the toolbar runs 14 pixels off the right side.
- With Plans on, nothing marks the followed bird.
- The birds are drawn larger than life, and the waves are only drawn. The rules know each bird as a
  point in a flat sea.
- It has only been run on Chromium's software GPU, so its frame rate on a real one is unknown.

## The code

It's all in site/src. Start with rules/diver.stet, and then read world.stet.

- **rules/** has the rules of air, ice, fish and chicks, in whole centimeters, units of air and
  ticks.
- **life/** has the birds' minds, the parents' errands, the schools, the moving ice and the tracks.
  It makes wishes, and the rules decide.
- **viewer/** has the hand, the camera and what the page says, with no browser in it.
- **picture/** has the shaders. There are no images or meshes.
- **app.stet, controls.stet, card.stet and session.stet** are the page.

The claims are in rules/, world.stet and viewer/stage.stet, and in life/'s bird, colony, ledger and
pack, whose parts are room, placing, moving and progress. Tests are beside the code that they test.
The viewer's share the helpers in viewer/stage.tests, and the page's share those in looking.tests.

The page uses Stet's look, icons, dialog, tooltips and shortcuts. It leaves out toasts, since its
one warning has to show for just as long as the ice is waiting. It also leaves out extra/zoomable
and extra/gestures, since a drag moves things in the sea, and the camera follows a bird by itself.
