# One Breath Down

Puffins float on a cold sea and dive for sand eels. Each has one breath for going down, chasing and
coming back, and then rests until it has got that breath back. No bird knows where the schools are.
It dives where it last caught something, copies a neighbor whose beak is fuller, or guesses. The
dives leave silver tracks and the catches leave golden glints, so the water fills with a picture of
where the food has been. Hunted schools thin out and sink, and all of them climb at night.

It's written in Stet, and needs a browser that has WebGPU.

    stet run     # serves it at http://127.0.0.1:8080
    stet prove   # proves the claims
    stet test    # runs the tests, some of them in Chromium

## What you can do

- **Drag a school** deeper, or anywhere else, and watch the birds lose it and find it again.
- **Drag a floe** to slide it, or one of its ends to stretch it. Drag along open water to freeze it.
  If the ice would strand a bird, it waits, and the bird is ringed in red.
- **Tap a bird** to follow it, and see where its breath goes.
- **Turn on Plans** to see where every bird means to dive, and why.

The toolbar also pauses, hurries, adds ice and melts it, and its help lists the keys. A day lasts
four minutes. The page starts paused if your device asks for less motion. Turning a phone, or any
other large change in the window's shape, starts a new sea.

## The rules

Air is in whole units, and a breath is 24,000 of them. A centimeter costs 2 going down, 3 chasing
and 1 coming back, where distance across and distance down are added together.

These are **proved** of the code in site/src/rules, whatever the birds wish for and wherever the
viewer asks for ice. Other code has to go through it to move a bird, place ice or catch a fish.

- **No bird drowns.** A bird under water always has enough air to reach open water, and is never
  inside a floe. It only comes up in open water.
- **A bird isn't turned back early by the rules.** Until it turns back, it gets any stroke of legal
  length that is clear of the ice and leaves it the air to return. After that, it stays turned back.
- **Every dive ends.** Each tick under water costs at least one unit, at the price of the stroke.
  What's left and what's been spent always add up to one breath.
- **A dive that spends more air needs more rest.** A resting bird gets back 30 units a tick, and
  can't dive until its lungs are full.
- **Ice can't be placed where it would strand a bird or hit one.** The sea refuses a layout of floes
  for no other reason, and a refusal changes nothing.
- **Each fish is caught by at most one bird.** Only a swimming fish can be caught, and it stays with
  that bird until it's eaten. Every fish that has hatched is counted once, as swimming, held or
  eaten.

These are **only tested**:

- All that the birds decide: probing, going back to a catch, copying, steering, turning back with a
  margin or a full beak, and finding a school again after it's moved.
- That a bird only catches a fish that is beside it, and that every bird goes on diving and eating
  through a day and a night.
- That schools flee, sink, climb and grow back, and that a floe which is waiting gets there in the
  end.
- Dragging, the controls, the words on the page and the picture. The page tests look for the water,
  birds, fish, tracks, bubbles, glints, spray, ice and overlays where a twin of the world says that
  they should be.

It has only been run on Chromium's software GPU, so its frame rate on a real one is unknown. The
birds are drawn larger than life, and the waves are only drawn: the rules know each bird as a point
in a flat sea.

## The code

It's all in site/src. Start with rules/diver.stet, and then world.stet.

- **rules/** has the proved part, in whole centimeters, units of air and ticks.
- **life/** has the birds' minds, the schools, the moving ice and the tracks. It makes wishes, and
  the rules decide.
- **viewer/** has the hand, the camera and what the page says, with no browser in it.
- **picture/** has the shaders. There are no images or meshes.
- **app.stet, controls.stet, card.stet and session.stet** are the page.

The page uses Stet's look, icons, dialog, tooltips and shortcuts. It leaves out toasts, since its one
warning has to show for just as long as the ice is waiting. It also leaves out extra/zoomable and
extra/gestures, since a drag moves things in the sea, and the camera follows a bird by itself.
