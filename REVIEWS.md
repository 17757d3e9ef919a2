# Reviews

## 2027-01-08, of 4b86cd9

Three bugs were found, all in what isn't proved. Places are in the map's pixels.

**What I tried**
- The built page in Chromium, with a mouse, keys and an emulated touch screen, in windows from 360 by 640 to 1366 by 650. That took in Undo by each key, drags off the canvas, keys behind dialogs, a double click, Scrub in Rush hour, two tabs, full and damaged storage, and saving the picture twice. No real phone was used.
- The rules alone, in 540 whole shifts with random cones, Undo and scrubbing, and in 399 Rush hours with a roadblock that kept being rebuilt. Nothing panicked, and in the 540 nobody ran a red light, left the road or vanished in view. A lone cone, set out well ahead of traffic, stood for a minute in all 297 tries.
- The frames between ticks, in six Rush hours. Vehicles stayed 11 pixels from cones, and grazed each other by less than a pixel.

### Bugs, worst first

**1. On a phone, a tap that slips by 6 screen pixels sets out a cone, even with Scrub on.**
- Input: on a touch screen of 390 by 800, start Sunday morning and pause. Touch the west center line's chalk at (200, 360), let the finger slip 6 screen pixels, and lift it. Chromium takes that for a tap, and fires a click. It does up to 14 pixels at least, and at 20 it scrolls the road. Collect the cone, turn on Scrub and do the same again.
- Right answer: the first tap sends a painter, as one that slips by 5 does. The second orders the square, or says that there's nothing to scrub. README.md says that with Scrub on, a tap "never sets out a cone", and that a phone has swipes and taps in place of drags.
- What happened: each time, a cone was set out, with no order and no notice. The same tap on a cone leaves it on the road.

**2. On a phone, Undo's own notices cover the Undo button, and swallow the next taps.**
- Input: on a touch screen of 390 by 800, put back a cone that stood in a lane, and pause while a vehicle is on its spot. Tap Undo three times. Or on one of 390 by 664, pause, set out cones at (900, 360), (950, 360) and (1000, 360), and tap Undo three times, half a second apart.
- Right answer: Undo stays in sight, and takes every tap. The ticket has it in sight at 390 by 800, and says that each press takes back a change. So the second input leaves 10 cones on the truck.
- What happened: at 390 by 800, three notices hid all but 4 pixels of the button, while telling the player to "Undo again". At 390 by 664, the first notice was enough. The second and third taps did nothing, and there were 8 on the truck. Only one change could be undone every 3 seconds.
- To see the first in a test, call `add_touch_screen()`. With a touch screen, Undo is on a second row, below the toggles.

**3. A painter can be stuck under a car for a whole red light.**
- Input: Rush hour with seed 97. Pause at 7:00, order all 45 markings in the plan's order, from Rosa and Otis by turns, and resume. Set out no cones.
- Right answer: Otis steps clear. README.md says that a painter who's caught between two vehicles "may be under one for a moment".
- What happened: from 6:23 to 6:09 he stood inside a waiting car, near (745, 320), drawn on its roof and doing no work. Seeds 64 and 85 give 6 and 4 seconds, and the others up to 99 give less than 2.

### For the owner to decide

- **Should a blocked Undo hold up the earlier ones?** README.md says that it does. While paused, a vehicle on the cone's spot never moves, so nothing more can be undone until the player resumes, with the paint still open. A car that's waiting there for a red light can block it for 17 seconds.
- **How long may a driver be stuck?** It's only tested that nobody is stuck for good. Nobody was, but one car stood near the west stop line from 6:50 to 3:40, while others went by. That was Rush hour with seed 12, ordered as in bug 3. Cones were set out at (593, 421), (480, 541), (593, 379), (532, 363), (494, 428), (539, 384), (350, 431), (485, 540), (457, 343) and (573, 565). Any that was missing was tried again every 10 ticks until 5:40, and then they were left alone.
- **Should a painter skip a job that traffic is covering?** One job holds up the whole queue. In Rush hour, a single marking took up to 53 seconds with no cones out, and with cones in the intersection, one square took 230.
