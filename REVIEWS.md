# Reviews

## 2027-01-08, of 4b86cd9

Three bugs were found, all in what isn't proved. Places are in the map's pixels.

**What I tried**
- The built page in Chromium, with a mouse, keys and an emulated touch screen, in windows from 360 by 640 to 1366 by 650. That took in Undo by each key, drags off the canvas, keys behind dialogs, a double click, Scrub in Rush hour, two tabs, full and damaged storage, and saving the picture twice. No real phone was used.
- The rules alone, in 540 whole shifts with random cones, Undo and scrubbing, and in 399 Rush hours with a roadblock that kept being rebuilt. Nothing panicked, and in the 540 nobody ran a red light, left the road or vanished in view. A lone cone, set out well ahead of traffic, stood for a minute in all 297 tries.
- The frames between ticks, in six Rush hours. Vehicles stayed 11 pixels from cones, and grazed each other by less than a pixel.

### Bugs, worst first

**1. On a phone, a tap that slips by 6 screen pixels sets out a cone, even with Scrub on.**
- Input: on a touch screen of 390 by 800, start Sunday morning and pause. Touch the west center line's chalk at (200, 360), let the finger slip 6 screen pixels, and lift it. Chromium takes that for a tap, and fires a click. It does up to 14 pixels at least, and at 20 it scrolls the road. Collect the cone, turn on Scrub and do the same again.
- Right answer: the first tap sends a painter, as one that slips by 5 does. The second orders the square, or says that there's nothing to scrub. README.md says that with Scrub on, a tap "never sets out a cone", and that a phone has swipes and taps in place of drags.
- What happened: each time, a cone was set out, with no order and no notice. The same tap on a cone leaves it on the road.

**2. On a phone, Undo's own notices cover the Undo button, and swallow the next taps.**
- Input: on a touch screen of 390 by 800, put back a cone that stood in a lane, and pause while a vehicle is on its spot. Tap Undo three times. Or on one of 390 by 664, pause, set out cones at (900, 360), (950, 360) and (1000, 360), and tap Undo three times, half a second apart.
- Right answer: Undo stays in sight, and takes every tap. The ticket has it in sight at 390 by 800, and says that each press takes back a change. So the second input leaves 10 cones on the truck.
- What happened: at 390 by 800, three notices hid all but 4 pixels of the button, while telling the player to "Undo again". At 390 by 664, the first notice was enough. The second and third taps did nothing, and there were 8 on the truck. Only one change could be undone every 3 seconds.
- To see the first in a test, call `add_touch_screen()`. With a touch screen, Undo is on a second row, below the toggles.

**3. A painter can be stuck under a car for a whole red light.**
- Input: Rush hour with seed 97. Pause at 7:00, order all 45 markings in the plan's order, from Rosa and Otis by turns, and resume. Set out no cones.
- Right answer: Otis steps clear. README.md says that a painter who's caught between two vehicles "may be under one for a moment".
- What happened: from 6:23 to 6:09 he stood inside a waiting car, near (745, 320), drawn on its roof and doing no work. Seeds 64 and 85 give 6 and 4 seconds, and the others up to 99 give less than 2.

### For the owner to decide

- **Should a blocked Undo hold up the earlier ones?** README.md says that it does. While paused, a vehicle on the cone's spot never moves, so nothing more can be undone until the player resumes, with the paint still open. A car that's waiting there for a red light can block it for 17 seconds.
- **How long may a driver be stuck?** It's only tested that nobody is stuck for good. Nobody was, but one car stood near the west stop line from 6:50 to 3:40, while others went by. That was Rush hour with seed 12, ordered as in bug 3. Cones were set out at (593, 421), (480, 541), (593, 379), (532, 363), (494, 428), (539, 384), (350, 431), (485, 540), (457, 343) and (573, 565). Any that was missing was tried again every 10 ticks until 5:40, and then they were left alone.
- **Should a painter skip a job that traffic is covering?** One job holds up the whole queue. In Rush hour, a single marking took up to 53 seconds with no cones out, and with cones in the intersection, one square took 230.

## 2027-01-08, of 80ca2ed

This looked where the review above didn't, and found two more bugs. Its three weren't tried again, and the code hasn't changed since.

**What I tried**
- The built page in Chromium, with an emulated touch screen: a phone on its side, a tablet, turning the phone during a shift, and the report on a phone. No real phone was used.
- With a mouse and keys: the keys after a button is disabled or the focus is lost, Caps Lock, Ctrl+Shift+Z, Ctrl+Z on a Russian layout, and each way of closing Help. Also a whole Rush hour with all 12 loads scrubbed, its saved picture, and the shift after it. Only touch-ups went wrong.
- The rules alone: markings called off and ordered again, and a quarter of an hour's wait at the first screen, which jammed none of 12 roads. With one lane closed and the other open, no cone was thrown in 80 tries of a minute.
- The error that README.md says Undo could end in. In 100 Rush hours of 1,500 random steps, with cones touching, reusing spots and being thrown, it never came, and Undo always got back to ten on the truck.

### Bugs, worst first

**1. On a phone held sideways, the road fills the screen and can't be scrolled, so no control can be reached.**
- Input: on a touch screen of 844 by 390, swipe up by 200 screen pixels to reach "Start the shift", and tap it. Then swipe up and down on the road, to get to Pause or Undo.
- Right answer: the page scrolls, as it does at 667 by 375. README.md says "On a phone, a swipe scrolls the road".
- What happened: only the road was in sight, and nothing scrolled it, not even two fingers or a swipe in the 8-pixel margin. Each swipe that ended on clear road set out a cone. Pause, Help, the clock, both toggles, Undo, the painters' cards and Call the drone were all out of reach, while the shift ran on. The way out is to turn the phone upright.
- The road filled the screen at 800 by 360 and 844 by 340 too. A swipe sets out a cone at each width that I tried from 705 to 932, and scrolls at 704.

**2. After a touch-up is called off, the next one skips most of the marking.**
- Input: Sunday morning with seed 1, and no cones. At 4:00, pick Rosa and click the bus stop at (100, 292). At 3:20, when it's dry, pick her and click it again. At 3:15, when she's most of the way across, click it to call that off. Traffic wears the wet part. At 2:30, when it's long dry, pick her and click it once more.
- Right answer: she goes over the whole bus stop, as she does if the earlier touch-up was left to finish. README.md says that picking a painter will "touch up a finished marking", and the page shows this one as finished, with no sign of a coat that's half done.
- What happened: she sprayed for 1 second in place of 4, and only the last fifth, about 400 of its 1,936 pixels. The whole marking then showed the 14-second countdown, as after a full coat, but the tire marks in the rest were still there. In the rules alone, it went from 92% covered to 93%, and with other timing it stayed at 79%. The five other kinds of marking are skipped in the same way.

### For the owner to decide

- **Should the report open on the picture, on a phone?** After Call the drone at 390 by 664, the aerial picture is wholly above the screen, and at 390 by 800 two thirds of it is. Try again and Next are in sight, and README.md says that they discard it without asking. So a player can lose the picture without having seen it.
