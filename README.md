# One Breath Down

Puffins float on a cold sea and dive for sand eels. Each has one breath for going down, chasing and
coming back, and then rests until it has got that breath back. No bird knows where the schools are.
It dives where it last caught something, copies a neighbor whose beak is fuller, or guesses. The
dives leave silver tracks and the catches leave golden glints, so the water fills with a picture of
where the food has been. Hunted schools thin out and sink, and all of them climb at night. One bird
in four carries fish home to a chick on the cliff, so a drag or a floe can leave the chicks hungry.

It's written in Stet, and needs a browser that has WebGPU.

    stet run     # serves it at http://127.0.0.1:8080
    stet prove   # proves the claims
    stet test    # runs the tests, some of them in Chromium

## What you can do

- **Drag a school** deeper, or anywhere else, and watch the birds lose it and find it again. It
  goes down to 75 meters. The whole sea is shown from far enough back that those fish are above the
  hint and the toolbar, so most windows also show a strip of water beyond each side. A pale pole and
  its mooring line mark each side.
- **Drag a floe** to slide it, or one of its ends to stretch it. Drag along open water to freeze it,
  as far as the next floe. If the ice would strand a bird, it waits, and the bird is ringed in red.
  A floe that's on its way can also be dragged by its outline.
- **Press the left or right arrow** to slide every floe 6 meters, and quick presses add up. If one
  floe has to wait for a bird, those behind it wait too, and then they all finish the move. A floe
  that's dragged stops at its neighbor, and doesn't push it.
- **Press Melt ice, or M,** to clear the sea, and press it again to bring the same floes back.
- **Tap a bird** to follow it, and see where its breath goes. From a second later, all of it is in
  the window, and clear of its card and the toolbar. The card stays in one place. During a drag the
  camera only moves if it must to keep the bird in sight, and doesn't carry the held thing along.
- **Tap a chick** to follow its parent, in the air too. The card also says how the chick is doing.
- **Turn on Plans** to see where every bird means to dive, and why.

The toolbar also pauses, hurries, adds ice and melts it, and its help lists the keys. Only the arrow
keys repeat when they're held. A day lasts four minutes. The page starts paused if your device asks
for less motion, and schools and floes can still be moved in a pause.

These are its limits:

- Turning a phone, or any other large change in the window's shape, starts a new sea. The viewer's
  floes, melted or not, and schools are lost with the old one, and so are its chicks.
- The keyboard moves all the schools, or all the floes, at once. It takes a pointer to move just
  one, move a school sideways, stretch a floe, choose where ice goes, or pick a bird to follow.
- A school at the side may spill up to 3 meters past it, where the birds can't follow.
- The followed bird, the chicks and the deepest schools are kept clear in windows from 320x568 or
  568x320 up. The warning about the ice, and on a phone the key to the plans, may lie over the
  deepest fish.
- On a touch screen 320 pixels wide, the toolbar runs 14 pixels off the right side.
- With Plans on, nothing marks the followed bird.

## The rules

Air is in whole units, and a breath is 24,000 of them. A centimeter costs 2 going down, 3 chasing
and 1 coming back, where distance across and distance down are added together. There are 60 ticks in
a second, and a stroke of legal length is 1 to 40 centimeters in one tick.

- Rest goes by the air that a dive spent, and not by its time. So a short dive with a hard chase can
  need more rest than a long and easy one.
- A bird that has turned back may curve a few meters deeper, at the price of coming back.
- A diver that has been against a side for 1.5 seconds of one dive gives up and turns back. One
  that's running out of spare air edges away from the side. So none stays there for more than 5.
- A bird may copy any neighbor whose beak is fuller than its own.

A press within 2 meters of a fish picks up its school, unless it's on a floe or less than 3 meters
down. Any other press within 6 meters of the surface works the ice.

A school is held where its fish are seen, even if they're still on their way, and then goes where
it's put. Water that's more than 8 meters from any fish picks up no school.

- In a pause, a drag or an arrow key carries the fish from where they are, and the school gathers
  there when the pause ends. If it's drawn out, any fish that would leave the sea rejoin the rest.
- Paused or not, no fish is less than 3 meters down, below 81, or more than 3 past a side.

A new floe always overlaps the stretch that was dragged along, and is at least 8 meters wide.

- A drag makes no ice, and forgets no melted ice, unless it reaches water with room for a floe. That
  rules out the 6 meters beside a floe or a side, and all that's beyond the poles.
- Water that a moving floe has still to cross can't be frozen until it has gone by. A drag that's
  still held then freezes it.

Pulling a floe's end outward makes it that much wider than it was when it was picked up, or as much
as there's room for. With no room, it keeps its width.

- **A floe that's pulled partway through a slide stops early,** where it's held. It only slides on
  to make way for floes that were sent after it, or to have room at the end that's pulled, and then
  no farther than it must. The other floes finish their slide.
- A waiting floe that has been pushed narrower is still drawn at its old width. If others have since
  been sent into that water, a pull only gets back what they've left.

After a melt the button reads "Bring ice back", and no button moves when its words change.

- Each floe comes back at once, in a pause too, at the place and the width that it was last given.
  That goes for one that melted on its way there, or while it was waiting for a bird. Floating birds
  are left standing on it.
- **The one exception is a floe that would strand or hit a diver.** It waits for that bird, outlined
  in red as any new floe is, and then appears in its place. The others don't wait with it. In a
  pause the bird holds still, so the floe waits until the sea runs again.
- The sea remembers only the latest melt, for any length of time, and the arrow keys don't move it.
  New ice or a new sea forgets it.
- Either press lets go of any ice or open water that the pointer is holding, but not of a school.

Every fourth bird is a parent, and has one chick in its own burrow. The cliff is behind the sea, and
takes no room from it.

- A chick's belly holds 4 fish, counting the one that it's digesting. Each takes 20 seconds, and the
  chick grows only then. With an empty belly it's hungry, but it never dies. It takes 9 fish in all,
  and fledges when the last is digested. A new, empty chick then has the burrow.
- A sea starts with new chicks. It has run for 35 seconds when it's first shown, so by then some of
  them have had a meal.
- After each dive a parent floats for 3 seconds, and then decides, once. If it has fish and its
  chick has room, it flies home. If its beak is empty, its chick is hungry and it hasn't copied
  anyone since the dive, it scouts. Otherwise it carries on as any bird does.
- At the burrow it gives as many fish as the chick can take, and stays for a second. It then flies
  back to the open water nearest to its plan, and swallows any fish left over as it dives. After
  every third feeding it scouts instead, and that count runs on from one chick to the next.
- A scout flies to open water that's picked evenly from the whole sea, and dives there on a guess,
  copying nobody.
- A bird flies at most 40 centimeters in a tick, across and up added together, and gets its breath
  back as if it were resting. In the air or at the burrow it neither copies nor is copied. It may
  take off from a floe. Ice never waits for it, so if its landing place is covered, it takes the
  nearest open water.

These are **proved**, whatever the birds wish for and wherever the viewer asks for ice:

- **No bird drowns.** A bird under water always has enough air to reach open water, and is never
  inside a floe. It only comes up in open water.
- **A bird isn't turned back early by the rules.** The sea gives each bird any stroke of legal
  length that it asks for, if that ends clear of the ice and leaves it the air to return. That
  includes the first stroke of a rested bird in open water. Any other wish turns a diver back, and
  moves it nearer to open water. It then pays the price of coming back for the rest of the dive.
- **Every dive ends.** Each tick under water costs at least one unit, at the price of the stroke.
  What's left and what's been spent on each kind of swimming always add up to one breath.
- **A dive that spends more air needs more rest.** A resting bird gets back 30 units a tick, and
  can't dive until its lungs are full.
- **A floating bird moves at most 10 centimeters in a tick,** toward where it wishes to be, unless
  it takes off.
- **A bird lands only in open water, and dives only from there, on a full breath.** It never dives
  from the air. It flies at most 40 centimeters in a tick, and gets back 30 units as it does. The
  sea gives it any such move that it asks for, from a floe too, if that doesn't end on the ice.
- **Ice can't be placed where it would strand a bird or hit a diver.** The sea refuses a layout of
  floes for no other reason, so never for a flying bird, and a refusal changes nothing.
- **Floes never run into each other,** or come within 6 meters of each other or of the sides.
  Melting always clears the ice.
- **Sliding all the ice sends every floe the whole way, at its own width.** A floe is only sent less
  far to stop 6 meters from the side, or from where the floe ahead of it stops.
- **A new floe starts out overlapping the drag that froze it,** and 6 meters clear of all the water
  that any other has still to cross. A drag that freezes nothing changes nothing, so the melted ice
  is kept. That a drag makes ice where there's room, and where the floe goes as the drag goes on,
  is only tested.
- **Dragging or stretching one floe changes no other.**
- **Pulling a floe's end outward doesn't narrow it,** below the width at which it was picked up or
  the width that it was last given, whichever is less. That it grows when there's room, and where a
  dragged or pulled floe goes, is only tested.
- **Unless the ice is waiting for a diver, every floe gets to where it was sent.** On each tick when
  no floe is waiting for one, every sliding floe gets nearer. A new floe may also wait for one
  that's still sliding by, and then appears.
- **The ice that comes back is the ice that melted.** A melt remembers every floe at the place and
  the width that it was last given, and the next press brings back those and no others. Each is in
  its place at once, or else is waiting for a diver. No tick, slide or stretch changes what's
  remembered, and a new floe clears it.
- **Melting the ice or bringing it back moves no bird or fish,** and changes no bird's air, catch or
  chick.
- **Each fish is caught by at most one bird.** Only a swimming fish can be caught, and it stays with
  that bird until it's eaten. Every fish that has hatched is counted once, as swimming, held or
  eaten. A catch, a meal, a feeding or a hatching leaves all the other fish and beaks as they were.
- **A caught fish is eaten by the bird that caught it, or by that bird's chick.** A beak is emptied
  as its bird dives. On any other tick, the bird's own chick gains just as many fish as the beak
  loses, and it gets no others.
- **No belly holds more than 4 fish, and every chick that fledges has digested exactly 9.** A chick
  takes as many of the fish that it's offered as those two limits allow. It digests and grows on
  just the ticks that it starts with a fish in its belly, 1,200 for each fish. The one that takes
  its place is empty.
- **A bird that has fish in its beak knows where it caught one,** even if it's refused a dive.
- **Moving a bird or a floe on by one tick never stops the world with an error.** The rest of a tick
  has the run-time checks that are listed below.
- **A new window shape leaves Pause, Hurry and Plans as they were.**

**Where the proofs stop.** They cover each tick of the whole world, and nothing but a tick moves a
bird, changes who has a fish or changes a chick. They leave these out:

- **Which diver the ice waits for, and for how long.** The proofs would let a floe wait for any
  bird under water. That it only waits for one that it would itself strand or hit, and that the bird
  gets out of the way in the end, is only tested.
- **What the birds choose.** A bird's own mind may still turn it back early. It also says which kind
  of swimming a stroke is, so one that says it's coming back needn't be heading up. Nor is it proved
  that a parent ever flies home, or is at the burrow when it feeds.
- **Where the fish are.** The proofs know a fish only by its number, which passes to a hatchling
  once the fish is eaten. So they say nothing of where a school swims or is dragged.
- **The water along a stroke.** The proofs only look at where each stroke ends.
- **The pointer, the keys, the camera, the words and the picture,** apart from the last rule above.

These are **checked at run time**, and a failure would stop the world. No test has made one fail.

- That the number of a bird, a fish, a school or a floe is in range, wherever that isn't proved.
- That the sea gets one wish for each bird, and that only an eaten fish's number is hatched again.
- That a parent hands over no more fish than it holds, and that no flight is aimed above 24 meters.
- That a floe which is frozen, slid or stretched fits in the room that's found for it, and that the
  search for the roomiest place has a stretch of water to look at.

These are **only tested**:

- The prices of the strokes, their legal length, the 10 centimeters, the 6 meters, and the 3.4
  meters that a floe reaches down. The proofs take those numbers from the code.
- All that the birds decide: probing, going back to a catch, copying, paddling, steering around ice,
  turning back with a margin or a full beak, and finding a school again after it's moved.
- Which birds are parents, and all that they decide: the 3 seconds, flying home, feeding at the
  burrow, where they land, scouting, and that nobody copies in the air or from a bird that's there.
- That a laptop's sea fledges at least 12 chicks in 8 minutes, and at most 3 if the schools are sent
  to the bottom as the page opens. Sent down later, they may climb back within reach at night.
- That a bird only catches a fish that is beside it and stays inside the sea, and that every bird
  goes on diving and catching fish through a day and a night. The tests run seas from the narrowest,
  60 meters, to the widest, 236, with many seeds.
- That no diver stays against a side for more than 5 seconds, and that birds still feed there.
- That a bird sees the nearest fish in range, and less far at night.
- That schools flee, sink, climb and grow back, and that however they're moved, paused or not, they
  stay whole and within their limits, and go where they're put.
- What a press picks up: a school, a floe, an outline or open water.
- That an arrow key asks for 6 meters, that a floe waits for no floe but the one just ahead of it,
  and that the sea has just the floes that the viewer has placed.
- That the button and M make one press each, and that a new sea forgets the melted ice.
- That the followed bird stays in sight, that the chicks are clear of the page's words, and that the
  deepest fish are above the hint and the toolbar. The page measures its own card and footer for
  this, and is tested in 42 sizes of window.
- Dragging, the controls, the words on the page and the picture. The page tests look for the water,
  birds, chicks, fish, tracks, bubbles, glints, spray, ice and overlays where a twin of the world
  says that they should be.

It has only been run on Chromium's software GPU, so its frame rate on a real one is unknown. The
birds are drawn larger than life, and the waves are only drawn: the rules know each bird as a point
in a flat sea.

## The code

It's all in site/src. Start with rules/diver.stet, and then world.stet.

- **rules/** has the rules of air, ice, fish and chicks, in whole centimeters, units of air and
  ticks. The other claims are in world.stet, and in life/'s bird, colony, ledger, pack and progress.
- **life/** has the birds' minds, the parents' errands, the schools, the moving ice and the tracks.
  It makes wishes, and the rules decide.
- **viewer/** has the hand, the camera and what the page says, with no browser in it.
- **picture/** has the shaders. There are no images or meshes.
- **app.stet, controls.stet, card.stet and session.stet** are the page.

The page uses Stet's look, icons, dialog, tooltips and shortcuts. It leaves out toasts, since its
one warning has to show for just as long as the ice is waiting. It also leaves out extra/zoomable
and extra/gestures, since a drag moves things in the sea, and the camera follows a bird by itself.
