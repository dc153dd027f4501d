# Reviews

## 2027-01-09, of 6aa79ef

I found two bugs, and saw both on the page in Chromium. Places are pixels in a 1280x720 window.

### 1. If you pause soon after moving a school, it can't be picked up, and can leave the window

**By pointer.** Drag the left school from (270, 248) to (1000, 510), let go, and press P a second
later. Its fish are still on their way, around (450, 315). Drag them down from (420, 300). Then drag
from (1000, 510), where there are no fish, to (270, 500).

**By keys.** Press the up arrow 7 times, press P 0.4 seconds later, and press the down arrow 12
times.

**The right answer.** README.md says that schools can still be moved in a pause, that one goes down
to 75 meters, with its fish above the hint and the toolbar, and that it spills at most 3 meters past
a side. So a press on the fish should pick them up, and they should stay in sight.

**What it did.** The drag on the fish did nothing. The drag on empty water carried the whole school
out of the window, far past the left side, and left an empty ring under the pointer. With the keys,
one school lay behind the toolbar, at 86 to 94 meters, and another was below the window, at 101 to
114. The other way round (down 10 times, P, up 10 times, down 4 times), all four schools were
squashed into flat lines. The fish only swim back once the pause ends.

### 2. Pulling a floe's end outward can shrink it, if its row is waiting for a bird

**Input.** Open the page, and 1.2 seconds later press P and then I. Press the right arrow 10 times.
Both floes stop for birds, and the right one lies from about 101 to 129 meters. Drag its right end 4
meters farther right, from (858, 146) to (882, 146), and end the pause.

**The right answer.** README.md says that dragging an end stretches a floe, and that a row which has
waited finishes its move. So this floe should go from 28 meters wide to 32, and there's room for
that. Whether it then finishes the move or stays in the hand, it shouldn't get narrower.

**What it did.** The floe ended up 8 meters wide, from 126.5 to 134.5, and nothing brings its width
back. A pause makes this easy to hit, but isn't needed. In a Stage with the sea running, a second
after 8 presses, the same pull made it 3 meters narrower in 2 of 40 tries.

### For the owner to decide

- **A bird can be stuck at the side for 20 seconds,** where README.md says a few. With a school
  dragged to the side, the longest was 21 seconds, in a dive of 29, where others take up to 15.
  It passed 10 seconds in 3 of 16 seas that ran for 10 minutes each.
- **Halving a laptop's window loses the viewer's ice,** as well as the chicks, with no warning.
  After 1280x720, 640x720 and back, two melted floes were gone for good. README.md gives this limit,
  but it costs more now that melted ice is kept for comparing.
- **A drag beyond the pole, outside the sea, makes ice inside it.** After a melt, a drag from
  (20, 146) to (55, 146) froze an 8-meter floe 10 meters away, and so the melted floes were lost.
- **Ice that's brought back may wait for a diver,** though the ticket wants it there on the next
  tick. That follows SPEC.md. With the first floe, 5 of 60 presses waited, for 0.3 seconds at most.

### What else I tried, and found no fault in

- Eight seas, 60 to 236 meters wide, for 10 minutes each: left alone, with schools at the sides,
  with one floe over all but the sides, and with random presses of M, I and the arrows. On every
  tick each diver could get back, and the sea had just the floes that had been placed.
- In Chromium, a followed diver's five shares of air added up to 24,000 on every frame while the ice
  was melted, brought back and slid. Sixty random steps raised no error.
- M with the help open, with the GPU lost, and after Add ice had filled the sea, and the toolbar's
  fit at 761 to 850 pixels.

I didn't try a touch screen or a real GPU.

## 2027-01-09, second review, of 6801864

The code is the same as above, so I looked elsewhere. I found three more bugs, and saw each on the
page in Chromium. Places are pixels in a 1280x720 window.

### 1. While a floe is waiting for a bird, a drag on the water can make ice far from the pointer

**Input.** Open the page, and at once drag the floe from (750, 146) to (250, 146). It stops for a
bird, at 89 to 117 meters. A second later, drag along the open water from (490, 146) to (570, 146),
which is from 68 to 81 meters.

**The right answer.** README.md says that a drag along open water freezes it, as far as the next
floe. So the ice should be where the drag was, now or once the first floe has gone by. If it can't
be, there should be no new ice.

**What it did.** An 8-meter floe appeared at 123 to 131 meters, on the far side of the first floe
and 42 meters from the drag, and stayed there. No control takes away just one floe. Dragging the red
outline does the same: send the floe to (400, 146), and a second later drag its outline to
(460, 146). The outline stays, and a second floe appears at 235 to 281 pixels. No pause is needed.
In a Stage, the long drag took 3 to 15 seconds to settle.

### 2. Dragging a shallow school down by its top fish makes ice, and loses the melted floes

**Input.** Open the page, press the up arrow 7 times, wait 6 seconds, and press P and then M. Drag
the second school down by its fish, from (557, 177) to (590, 400).

**The right answer.** README.md and the hint say that dragging a school takes it deeper. This drag
began on fish and went 37 meters down and 5 across, so the school should follow it. The ticket keeps
melted floes until the viewer makes new ice, so the button should still read "Bring ice back".

**What it did.** The school stayed, an 8-meter floe appeared above it, and the button read "Melt
ice". The melted floe was gone for good. It takes a fish in the top 6 meters, and a drag that
strays 3 meters sideways. In a Stage, up to 37% of a school that had been brought up was that
shallow, and no fish was in 8 minutes of a sea left alone.

### 3. Schools that are sent to the bottom come back within reach, and the chicks still fledge

**Input.** Open the page, watch for 100 seconds, press the down arrow 12 times, and wait 8 minutes.

**The right answer.** README.md says that a laptop's sea fledges at most 3 chicks in 8 minutes if
the schools are sent to the bottom. The help says that hardly a bird can reach a school there.

**What it did.** 13 chicks fledged, and 434 more fish were caught. Two minutes after the presses, at
the end of the night, the schools were at about 52 to 60 meters, and the birds were feeding on them.
It depends on when the keys are pressed. These are the chicks that fledged in a Stage, in the 8
minutes after each start:

| Seconds after opening | 0 | 40 | 80 | 100 | 120 | 160 | 200 |
|-|-|-|-|-|-|-|-|
| Left alone | 20 | 20 | 20 | 23 | 27 | 28 | 22 |
| Sent to the bottom once | 0 | 9 | 12 | 14 | 16 | 9 | 2 |
| Sent there again every second | 0 | 0 | 0 | 3 | 8 | 8 | 2 |

The project's test only tries the first column. The last row shows that some chicks fledge even if
the schools stay down. README.md does say that schools climb at night, so the owner may prefer to
change its figure and the help.

### For the owner to decide

- **On a touch screen 320 pixels wide, the toolbar runs 14 pixels off the right side.** A quarter of
  the Help button is cut off, though it can still be tapped. It fits at 344. The project's tests of
  that size use a mouse, with which the buttons are smaller.
- **With Plans on, nothing marks the followed bird.** Every bird then has the same ring, so in a
  crowd you can't tell whose card it is.

### What else I tried, and found no fault in

- An emulated touch screen: taps on the buttons and on a chick, a second finger during a drag,
  lifting over the toolbar, a canceled touch, turning the phone, and the toolbar in larger windows.
- Six hours of one sea, with three presses of Add ice. No bird stayed up for more than 27 seconds,
  each hour fledged about 180 chicks, and the tracks didn't pile up.
- How long the ice waits, in 80 moves, new floes and returns of a floe as wide as the sea. The
  longest took 15 seconds.
- Schools flung at the sides and the bottom. No fish went 3 meters past a side, or below 81.
- A followed bird while the window changed shape, too little for a new sea. It stayed in sight.
- Windows from 1x1 to 3840x600, and printing after a melt. None raised an error.

I didn't try a real touch screen or a real GPU.
