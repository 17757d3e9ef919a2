# Wet Paint Ahead

A game in a web page. You repaint a busy intersection without closing it, with two painters and ten cones. A tire that touches wet paint stamps it down the road at every turn of the wheel, and later drivers take those tracks for lanes. At the end a drone takes a picture, which you can save, and it's scored against the plan.

It's written in Stet, whose pages are experimental. It has only been tried in Chromium.

    stet run --watch    # serves it at http://127.0.0.1:8080
    stet prove
    stet test           # needs Chromium
    stet release        # writes the site to site/dist

## How to play

- **Click the road** to set out a cone. Drag a cone to move it, or click it to put it back.
- **Undo a slip** with the button under the road, Z or Ctrl+Z. Each press takes back your latest change to the cones, as far as the start of the shift, and a notice says what it did. Collect all is one change. Undo touches nothing but cones, so orders stay, and there's no redo.
- **Click a chalk outline** to send the less busy painter, and again to call that off. Pick Rosa or Otis first to choose who goes, or to touch up a finished marking.
- **Turn on Place cones,** under the road, to put cones on chalk. A click, a tap or Enter then never sends or calls off a painter. It stays on until you press it again, pick a painter, turn on Scrub or end the shift.
- **Guard the paint for 14 seconds.** Leave a lane open, since a driver who's walled in honks and then throws a cone back on the truck. That takes 3 seconds, and moving the cones doesn't restart them. Short of the stop line they only count while the driver's signal is green, so a cone in front of a waiting car stands through the red.
- **Turn on Scrub,** beside Place cones or with S, to have tracks scrubbed away. Each 60-pixel square with stray paint is outlined, and shows the points that scrubbing it alone would add. A click, a tap or Enter orders a square or calls it off, and never sets out a cone or orders paint. Squares join the markings in a painter's queue, and take about 4 seconds each.
- **Mind the water.** A shift has 12 loads. Ordering a square sets one aside, and it's used once the scrubbing starts. It comes back if the square is called off, or the shift ends, before then.
- **Call the drone** when you're done, or it comes when time runs out. Either way it waits for the paint to dry.

You can move cones and give orders while paused. Help lists the keys. On a phone, held either way, a swipe on the road scrolls, so cones are moved by tapping.

The score is how much of the plan is covered, with each marking counting the same, scaled down by the paint that's anywhere else.

Some other rules and limits:
- A phone is a window that's at most 704 pixels wide or 480 high. In a larger one a finger drags cones, and scrolls from anywhere but the road. A mouse drags them in any window.
- A finger or a pen that stays within 14 of the screen's pixels is a tap on the spot where it came down. On a phone, any other touch is a swipe, and changes nothing. So is one that the browser takes over to scroll, which a real phone's may do sooner than Chromium's emulation does, at 15.
- Only the latest notice shows, for 3 seconds, at the foot of the part of the road that's in sight. Taps and clicks go through it. If the road has been scrolled away, it covers the line under the road instead, and the page scrolls back to that if a key was pressed from further down.
- Drivers keep the room that they give a cone, so cones on both of a lane's lines close it, to cars as well as buses. A lane is 46 pixels wide, and between cones a car wants 51 and a bus 57.
- Undo works whichever toggle is on, while paused, and while the drone waits. A refused cone isn't a change, and nor is a drag that's interrupted or ends just where the cone stood, or collecting when no cone is out.
- Undo never puts a cone under a vehicle. It says that one is in the way, and that change stays the latest, to be tried again. Of the cones from Collect all, those with clear spots return at once, and the rest wait for another press.
- A driver's throw isn't a change of yours, so no press undoes it alone. If you had set that cone out, undoing that only says that it's on the truck already, and takes no other cone. If you had moved it, it goes from the truck to where it stood before the move.
- If Undo takes away or moves the cone that you're dragging, the drag ends.
- Each new touch-up goes over the whole marking, even if the one before was called off. A first coat that's called off goes on later from where it stopped. So does any coat that's ordered again, from either painter, without being called off.
- Traffic doesn't stop for painters. They dodge it, and one who's caught between two vehicles may be under one for a moment.
- A fresh coat doesn't erase another color's tracks. It all but hides them, yet they still count as stray, and can be scrubbed from under it.
- Stray paint is a color where the plan doesn't have that color. So a white track on a white marking's chalk isn't stray, and scrubbing leaves it.
- A painter waits for any part of a square that's under a vehicle. A track that's printed behind them stays, and a square that's ordered again is started afresh, for another load.
- Once the painters have stopped, a click with Scrub on only puts cones back.
- A pick lasts for one job, whether that's a marking or a square. A click on an ordered square calls it off even if a painter is picked.
- The first time in a shift that 5 points are lost to tracks, the line under the road suggests Scrub for 10 seconds, unless it's on already or the painters have stopped.
- The report opens at the top of the page, with the whole picture in sight, and on an upright phone the score too.
- A shift doesn't outlast a reload. The browser asks first, but only the best scores and the sound setting are kept. Try again and Next don't ask before they discard an unsaved picture.

## Its rules

The brief's rules are kept in site/src/rules, which has no vars or views. It's only tested that the game never crashes or hangs, and every proof below assumes that it doesn't. `stet prove` names three functions that it assumes will finish: `lanes_ahead`, `cone_ahead` and `road_before_work`. A tick is a thirtieth of a second.

**A tire can print only paint that it has picked up** (tire.stet, traffic.stet, shift.stet).
- Proved of a tire: it starts clean, picks up paint only where it's wet, and has never printed more of a color than it has picked up.
- Proved of a whole tick of traffic: each color's total, on the road and the tires together, never rises, and only falls when a vehicle leaves.
- Proved of a shift: no tick or move of the player's adds to that total, unless a painter has an order in that color. A painter sprays only inside the marking and in its color, and a coat is wet for just the drying time, from the tick when it's sprayed.
- Checked by the compiler, for the whole page: only a tire, a painter and laying out a new shift set the paint on a cell, and only a painter lays a wet coat.
- Only tested: that each kind of vehicle does pick paint up, where its prints land, how they fade, how much a painter sprays, and that the drying time is 14 seconds.

**Drivers steer by the markings actually on the road** (paint_ahead.stet, sight.stet, helm.stet, traffic.stet). Their code is given the paint, and never the plan. All of this goes for bicycles, cars and buses, except that only cars turn.
- Proved of what they see: a driver goes by the row ahead that has the most streaks of paint running along the road, and gets each streak's color, place and width right. A motorist's lane is midway between two lines, or half a lane beside one, and a cyclist's is down the middle of a green streak. No lane on that row is missed.
- Proved of what they choose: each time that it's a driver's turn to look, they aim for the middle of such a lane, unless every one is too near an edge for their vehicle, too far from where they wish to be, or judged blocked by a cone. That takes a real cone nearby. Between looks, their course doesn't change.
- Proved of how they move: in each tick, a vehicle moves by its own driver's course and speed, or backs up by one move if they're giving way, or else stays put because the check below refused the move. At any speed up to its top one, and within 1,000 pixels of the road's middle, a move forward takes the front axle toward its aim and never past it, apart from rounding. A driver only decides to turn where the road is white at an arrow's shaft, and at its tip on that side.
- Only tested: how far ahead and how often they look, the sizes that make a line or a lane, where they wish to be and how far a lane draws them, which of several lanes they take, whether a nearby cone really blocks a lane, their speed, that a move is as long as that speed, the shape of each route, the rest of an arrow's shape, and that they do turn. On bare asphalt they keep to their own half of the road. A car doesn't decide to turn right, or to change lanes on a whim, with someone on that side of it.

**Drivers never drive through a cone** (street.stet, traffic.stet). This is checked on every move, forward or backward, and a move that fails the check doesn't happen.
- Proved: whatever the drivers and the player try, every vehicle's rectangle has its full length and width, and stays at least 11 pixels from the middle of every cone. None of its corners goes more than 8 pixels in a move. Any move that passes this check and the next is made.
- Proved: traffic only takes a cone off the road by a throw that's reported to the page. Once a driver judges that a cone is holding them up, each tick of the wait is counted, unless they're short of their stop line on red or amber. They throw that cone just when the count reaches 3 seconds. No driver who's short of their stop line honks or throws unless their signal is green.
- Only tested: that a driver who's walled in notices it and blames the right cone, and that one who has room creeps round a cone and leaves it standing. So are the formula that measures the 11 pixels, where the stop line is, that only a throw resets a driver's count, and that vehicles are clear of cones in the frames between moves too.

**No vehicle overlaps another** (street.stet, standoff.stet). This too is checked on every move and every arrival. When drivers are all waiting for each other, one of them, usually whoever has least far to go, backs up the way that they came, or else in a straight line, and lets the other go first. A cone behind them counts as one in front does.
- Proved: whatever the drivers and the player try, no two vehicles' rectangles overlap after any move.
- Only tested: that the formula for an overlap is right, who backs up, when and where to, and that traffic still flows. So is it that nobody vanishes in view, and that nobody is stuck for good, wherever cones are left.
- Not checked: the frames that are drawn between ticks, in which two rectangles can graze.

**Cones on the road and on the truck always add up to the same number** (cones.stet).
- Proved: they add up to the supply, and the truck never has fewer than none.
- Only tested: that the supply is ten, and that the page shows them all.

**Undo changes only cones** (history.stet, shift.stet). It sets them out by the same check as a click does, so the rules above hold for it too.
- Proved: it leaves the paint, the painters, their orders, the water, the clock, the vehicles and their drivers as they are.
- Proved of the latest change on record: a cone that was set out leaves the road, and one that was moved or put back returns to its spot, unless a vehicle is too near that. Then it stays on record. No other cone is touched, and no earlier change is lost.
- Checked on every press: that a returning cone's spot is free of other cones, and that the truck has one if it's needed. If not, the press would end in an error. That this never happens is only tested.
- Only tested: that each of the player's changes is recorded, and nothing else. So are the notices, the button and the keys, and that the toggles and the picked painter stay.

**A touch-up that's left to finish has sprayed all of its marking** (crew.stet).
- Proved: a finished marking that nobody is sent to has no coat part done, so the next one starts at its first point. In each tick of spraying, every point that's counted gets a fresh coat, and the coat isn't finished before its last point. Handing a coat over, or calling off a first coat, loses none of its progress.
- Only tested: that those ticks add up to the whole marking, whatever the orders, and how long that takes.

**Scrubbing takes away only stray paint, and only in the ordered square** (scrubbing.stet, plan.stet, resemblance.stet). It never harms a marking, and never lowers the score.
- Proved of each stroke of the brush: it's for a square that's ordered, and changes nothing but to remove paint there, in a color that the shift's plan doesn't have on that cell. It wets nothing, and changes no drying time.
- Proved: the plan has every cell of every marking, new or old, so none of those is ever scrubbed. A stroke leaves the plan just as covered, and the score no lower.
- Only tested: that the stray paint does go, from the whole square, and that drivers then steer as if it had never been there. So are how long it takes, that nobody scrubs under a vehicle, when an order is refused, and the points that each square shows.

**Loads left, set aside and used always add up to 12** (water.stet, crew.stet). No paint is scrubbed without a load used for it.
- Proved: they add up to 12, and none is negative. One is set aside for each square that's ordered and not yet begun, and for nothing else.
- Proved: a new order starts from its first stroke, which uses a load, and a load that's used never comes back. The compiler checks that nothing else on the page makes a stroke.
- Only tested: that a shift starts with all 12 left, the count of squares scrubbed, and what the panel shows.

**The score** (score.stet, resemblance.stet).
- Proved: it's worked out from the paint on the road, by the formula in resemblance.stet. More stray paint never raises it, and it's 100 just when the plan is fully covered and nothing is stray.
- Only tested: that the formula is a fair measure, and that a careful player scores 90 or more, on twenty Sunday mornings.

**With Place cones on, a click never sends a painter, and with Scrub on, it never sets out a cone or orders paint** (target.stet, gesture.stet).
- Proved of what a spot stands for: with Place cones on, all of the road is for cones, and no spot is a painter's job. With Scrub on, no spot is a place for a new cone or a marking to paint. Until the painters stop, each spot on the road is then either its own square or a cone to put back.
- Proved of a press that's let go with Scrub on: unless it's a drag, it stands for neither a new cone nor a marking to paint, even if Scrub was off as it began.
- Only tested: which cone is near enough to be the one that's meant, and acting on a click. A drag or the C key still sets out a cone while Scrub is on, and a mouse that moves 9 of the map's pixels makes a drag.

**A tap may slip, and on a phone, a swipe never changes the game** (gesture.stet).
- Proved: a finger that has stayed within 14 pixels is a tap on its first spot. On a phone, one that has been 14.1 or more away is a swipe, even if it comes back, and none is a drag.
- Only tested: telling a phone from a tablet and a finger from a mouse, that the page does nothing for a swipe, and that swipes reach every control. No test uses a pen.

It's also proved that each vehicle has its own driver and its own id, and that of two crossing roads, one always has a red light. That drivers stop at it is only tested. So are the rest of the controls, where notices go, what's in sight as the report opens, the painters, the clock and what the page draws. No test checks what the sounds are like.

## The code

- site/src/rules is the simulation, and shift.stet puts it together.
- site/src/picture draws on the canvas.
- game.stet has the page's state, hand.stet and keys.stet have its input, notice.stet has its notices, and app.stet is the top of its views.

The page uses Stet's look, icons, dialog, toasts, tabs, shortcuts and, for the final picture, zoomable. Three parts were left out. The road isn't zoomable during play, since a drag there moves a cone. The report's figures are a description list and not a data_table, since they aren't rows of records. The line under the road takes the place of tooltips, which attach to elements and not to things on a canvas. Toasts are only used in the report. A shift's notices (notice.stet) borrow their look, but toasts pile up in a fixed corner of the window, where any button can be scrolled under them.
