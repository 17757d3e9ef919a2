# Wet Paint Ahead

Wet Paint Ahead is a game in a web page. You repaint a busy intersection without closing it, with two painters and ten cones. A tire that touches wet paint prints it down the road, and later drivers take those tracks for lanes. At the end a drone takes a picture, which is scored against the plan.

## Running it

It's written in Stet, whose pages are experimental. Run these from the project's top folder.

    stet run --watch    # serves the game at http://127.0.0.1:8080
    stet test           # runs the tests, which need Chromium
    stet prove          # checks the proofs
    stet release        # writes the site to site/dist

## A first shift

1. Open the page, leave Sunday morning chosen, and press **Start the shift**. Blue chalk outlines the 12 markings to paint.
2. Click the long chalk line in the middle of the road, near the left edge. Otis goes to paint it. It needs no cones, since traffic keeps to either side.
3. When the panel says "1 of 12", press **Call the drone**, and then **Finish**.
4. Once the paint is dry, the report says "8% like the plan", for one clean marking of twelve.

Now press **Try again**, and paint them all. The others lie in the traffic's way, so click the road to put cones round each one first, and leave a lane open. The line under the road says what a click will do, and **Help** lists the keys.

## The rules

The map is 1,080 pixels wide. Distances are in those pixels, except that a finger's and a window's are in the screen's.

### Painting

- Click a chalk outline to send the less busy painter, and click it again to call that off. Each painter does their jobs in order, and waits for any spot that's under a vehicle.
- Pick Rosa or Otis first to choose who goes, or to touch up a finished marking. A pick lasts for one job.
- Paint is wet for 14 seconds.
- A first coat that's called off goes on later from where it stopped. A touch-up that's called off starts afresh. Any coat that's ordered again without being called off goes on, with either painter.
- Traffic doesn't stop for painters, so they dodge it.

### Cones

- Click the road to set out a cone. Drag a cone to move it, or click it to put it back on the truck. A mouse that moves 9 pixels is dragging.
- A cone can't go off the road, under a vehicle or on another cone.
- Turn on **Place cones** to put cones on chalk. No click then sends or calls off a painter. It stays on until you press it again, pick a painter, turn on Scrub or end the shift. Turning it on cancels a press or a drag that's under way.

### Drivers

- Drivers steer by the paint that's really on the road, tracks included. On bare asphalt they keep to their own half.
- Only cars turn, and only where an arrow points that way. A car doesn't turn right, or change lanes on a whim, with someone on that side of it.
- Cones on both of a lane's lines close it to cars and buses. A lane is 46 pixels wide, and between cones a car wants 51 and a bus 57.
- A driver who's walled in honks, and after 3 seconds throws a cone back on the truck. Moving the cones doesn't restart that count. Short of the stop line it only runs on green, so a cone in front of a waiting car stands through the red.
- When drivers are all waiting for each other, one backs up and lets another go first. That's usually whoever has least far to go, and a cone behind them counts as one in front does.

### Undo

- **Undo**, Z or Ctrl+Z takes back your latest change to the cones, as far as the start of the shift. It touches nothing else, and there's no redo. It works with either toggle on, and while the drone waits.
- **Collect all** is one change. A refused cone isn't a change, and nor is collecting no cones, or a drag that's interrupted or ends just where the cone stood.
- If a vehicle is on a cone's old spot, that change waits for another press, and so do all the earlier ones. Of the cones from Collect all, those with clear spots return at once.
- A driver's throw isn't your change. If you had set that cone out, undoing that only says that it's on the truck already. If you had moved it, it goes from the truck to where it stood before.
- If Undo takes away or moves the cone that you're dragging, the drag ends.

### Scrubbing

- Paint is stray where the plan doesn't have its color, so a white track on a white marking's chalk isn't. A fresh coat all but hides another color's tracks, but they're still stray, and can be scrubbed from under it.
- Turn on **Scrub** to see each 60-pixel square that has stray paint, with the points that scrubbing it alone would add. A click orders a square, or calls it off even if a painter is picked.
- With Scrub on, a click never sets out a cone or orders paint, though a drag or the C key still sets one out. Once the painters have stopped, a click only puts cones back.
- A square takes a painter about 4 seconds. A track that's printed behind them stays, and a square that's ordered again starts afresh, for another load of water.
- A shift has 12 loads. Ordering a square sets one aside, and it's used once the scrubbing starts. It comes back if the square is called off, or the shift ends, before then.
- The first time in a shift that tracks cost 5 points, the line under the road suggests Scrub for 10 seconds, unless it's on or the painters have stopped.

### The clock and the score

- You can move cones, undo and give orders while paused.
- The painters stop when you call the drone or the time runs out. The drone then waits for the paint to dry.
- The score is how much of the plan is covered, with each marking counting the same, scaled down by the stray paint.
- The report opens with the whole picture in sight, and on an upright phone the score too. You can save the picture, but Try again and Next discard it without asking.
- Only the best scores and the sound setting outlast a reload. The browser asks before you lose a shift or an unsaved picture.

### Keys, touch and notices

- A tap, or Enter on the road, counts as a click. A pen counts as a finger.
- A finger that stays within 14 pixels is a tap on the spot where it came down.
- A phone is a window that's at most 704 pixels wide or 480 high. There any other touch is a swipe, which scrolls and changes nothing, so cones are moved by tapping. In a larger window a finger drags cones, and scrolls from anywhere but the road. A mouse drags in any window.
- A notice says what Undo did, or why a move was refused. Only the latest shows, for 3 seconds, at the foot of the road that's in sight, and clicks go through it. If the road is scrolled away, the notice covers the line under it, and the page scrolls back to that.

## Known limits

- A painter who's caught between two vehicles can be left under one. In Rush hour with seed 97 and everything ordered, that lasted about 14 seconds. Only three seeds below 100 went over 2 seconds. A seed is the number that decides a shift's traffic.
- Among ten badly placed cones, a driver can stand for minutes before getting away. The longest seen was 193 seconds.
- The game has only been tried in Chromium, and never on a real phone. A real phone may start to scroll sooner than Chromium's 15 pixels, and a tap that slips that far then changes nothing.
- Some of the page's words say "drag" on a phone, though a finger can't drag there.

## What's proved, and what's only tested

What's proved holds in every possible game, while a test only tries some. The proofs assume that the game doesn't crash or hang, which is only tested. The game moves in steps of a thirtieth of a second, and the proofs say nothing of the frames that are drawn between them.

**A tire prints only paint that it has picked up.** It's proved that a tire starts clean, lifts only wet paint, and never prints more of a color than it has lifted. A color's total never grows unless a painter has an order in it, and traffic only lowers it by driving off with some. A painter sprays only inside the marking and in its color, and nothing else makes paint wet. It's only tested that tires do pick paint up, where the prints land, how they fade, and that drying takes 14 seconds.

**Drivers steer by the paint on the road.** It's proved that they see the streaks ahead as they really are, and miss no lane on the strip of road that they go by. Each time that they look, they aim for the middle of such a lane, unless each is too tight, too far off, or judged blocked by a real cone nearby. A vehicle only moves as its own driver steers or backs up, and a move forward takes it toward their aim. Nobody decides to turn without white paint at an arrow's shaft and tip. It's only tested how far and how often they look, what sizes make a lane, which lane they prefer, whether a cone really blocks it, how fast they go, and how they turn.

**Nobody drives through a cone or another vehicle.** Each move is checked, and is made just if it passes. It's proved that a vehicle then stays 11 pixels from the middle of every cone, can't leap over one, and overlaps no other vehicle. The formulas for that gap and for an overlap are only tested. So is it that traffic still flows, that nobody vanishes in view or is stuck for good, and that cones stay clear between steps. Two vehicles can graze between steps.

**Drivers wait 3 seconds to throw a cone.** It's proved that a driver who blames a cone throws it just when their count runs out, and never honks or throws short of the stop line unless on green. Traffic removes cones in no other way, and of two crossing roads, one always has a red light. It's only tested that drivers blame the right cone, creep round one when there's room, and stop at the line on red.

**No cone is lost.** It's proved that the cones on the road and on the truck add up to the supply. It's only tested that the supply is ten, that no two share a spot, and that the page shows them all.

**Undo changes only cones.** That's proved, and so is it that the latest recorded change is taken back, or kept if a vehicle is in the way, with no other cone touched and no earlier change lost. Each press checks that a returning cone's spot has no other cone, and that the truck has one if it's needed. A failed check would end in an error. It's only tested that none fails, that just your changes are recorded, and that the toggles and the pick stay.

**A touch-up covers its whole marking.** It's proved that a new one starts at the beginning and skips no spot as it sprays, and that handing a coat over, or calling off a first coat, loses no progress. It's only tested that those steps add up to the whole marking, whatever the orders.

**Scrubbing never harms a marking or lowers the score.** It's proved that each stroke takes only stray paint, only from an ordered square, and makes nothing wetter or drier. It's also proved that the loads left, set aside and used add up to 12, that a square's first stroke uses one, and that a used one never comes back. It's only tested that the stray paint does go, that nobody scrubs under a vehicle, when an order is refused, and the points that a square shows.

**The score follows the paint.** It's proved that the score matches its formula, that more stray paint never raises it, and that it's 100 just when the plan is covered and nothing is stray. That it's fair is only tested, by a careful player who scores 90 or more on twenty Sunday mornings.

**A click means what the toggles say.** It's proved that no spot stands for a painter's job with Place cones on, and that no click stands for a new cone or paint with Scrub on. It's proved that a finger that stays within 14 pixels is a tap, and that on a phone one that goes clearly further is a swipe. It's only tested that the page acts on all that, finds the cone that you meant, and tells a phone from a tablet.

The rest of the controls, the painters' walking, the clock and what the page shows are only tested. No test uses a pen or listens to the sounds.

## The code

Paths are in site/src.

- rules/ is the simulation, with its claims, and has no vars or views. Start at shift.stet, which puts the traffic, the crew and the clock together.
- picture/ draws on the canvas, starting from scene.stet.
- game.stet has the page's state and its loop, and app.stet is the top of its views.
- hand.stet is the pointer, keys.stet is the keyboard, and tools.stet has the toggles and the pick. moves.stet carries out what they ask for, and answers in the words of wording.stet. hint.stet words the line under the road.
- The page's tests share play.tests. The rules' tests share helpers.tests, shift.fakes and traffic.fakes.

Spec functions and the tests' own formulas repeat the code that they check on purpose, so that one slip can't change both. Keep them apart from it.

The page uses Stet's look, icons, dialog, toasts, tabs, shortcuts and zoomable. Only the final picture is zoomable, since a drag in play moves a cone. The report's figures aren't rows of records, so they aren't a data_table. The line under the road stands in for tooltips, which can't attach to things on a canvas. Only the report uses toasts, since they pile up in a corner where they can cover a button.
