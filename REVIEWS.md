# Reviews

## 2027-01-09, of 6aa79ef

I found two bugs, and saw both on the page in Chromium. Places are pixels in a 1280x720 window.

### 1. If you pause soon after moving a school, it can't be picked up, and can leave the window

**By pointer.** Drag the left school from (270, 248) to (1000, 510), let go, and press P a second
later. Its fish are still on their way, around (450, 315). Drag them down from (420, 300). Then drag
from (1000, 510), where there are no fish, to (270, 500).

**By keys.** Press the up arrow 7 times, press P 0.4 seconds later, and press the down arrow 12
times.

**The right answer.** README.md says that schools can still be moved in a pause, that one goes down
to 75 meters, with its fish above the hint and the toolbar, and that it spills at most 3 meters past
a side. So a press on the fish should pick them up, and they should stay in sight.

**What it did.** The drag on the fish did nothing. The drag on empty water carried the whole school
out of the window, far past the left side, and left an empty ring under the pointer. With the keys,
one school lay behind the toolbar, at 86 to 94 meters, and another was below the window, at 101 to
114. The other way round (down 10 times, P, up 10 times, down 4 times), all four schools were
squashed into flat lines. The fish only swim back once the pause ends.

### 2. Pulling a floe's end outward can shrink it, if its row is waiting for a bird

**Input.** Open the page, and 1.2 seconds later press P and then I. Press the right arrow 10 times.
Both floes stop for birds, and the right one lies from about 101 to 129 meters. Drag its right end 4
meters farther right, from (858, 146) to (882, 146), and end the pause.

**The right answer.** README.md says that dragging an end stretches a floe, and that a row which has
waited finishes its move. So this floe should go from 28 meters wide to 32, and there's room for
that. Whether it then finishes the move or stays in the hand, it shouldn't get narrower.

**What it did.** The floe ended up 8 meters wide, from 126.5 to 134.5, and nothing brings its width
back. A pause makes this easy to hit, but isn't needed. In a Stage with the sea running, a second
after 8 presses, the same pull made it 3 meters narrower in 2 of 40 tries.

### For the owner to decide

- **A bird can be stuck at the side for 20 seconds,** where README.md says a few. With a school
  dragged to the side, the longest was 21 seconds, in a dive of 29, where others take up to 15.
  It passed 10 seconds in 3 of 16 seas that ran for 10 minutes each.
- **Halving a laptop's window loses the viewer's ice,** as well as the chicks, with no warning.
  After 1280x720, 640x720 and back, two melted floes were gone for good. README.md gives this limit,
  but it costs more now that melted ice is kept for comparing.
- **A drag beyond the pole, outside the sea, makes ice inside it.** After a melt, a drag from
  (20, 146) to (55, 146) froze an 8-meter floe 10 meters away, and so the melted floes were lost.
- **Ice that's brought back may wait for a diver,** though the ticket wants it there on the next
  tick. That follows SPEC.md. With the first floe, 5 of 60 presses waited, for 0.3 seconds at most.

### What else I tried, and found no fault in

- Eight seas, 60 to 236 meters wide, for 10 minutes each: left alone, with schools at the sides,
  with one floe over all but the sides, and with random presses of M, I and the arrows. On every
  tick each diver could get back, and the sea had just the floes that had been placed.
- In Chromium, a followed diver's five shares of air added up to 24,000 on every frame while the ice
  was melted, brought back and slid. Sixty random steps raised no error.
- M with the help open, with the GPU lost, and after Add ice had filled the sea, and the toolbar's
  fit at 761 to 850 pixels.

I didn't try a touch screen or a real GPU.
