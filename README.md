# Wet Paint Ahead

A game in a web page. You repaint a busy intersection without closing it, with two painters and ten cones. A tire that touches wet paint stamps it down the road at every turn of the wheel, and later drivers take those tracks for lanes. At the end a drone takes a picture, which you can save, and it's scored against the plan.

It's written in Stet, whose pages are experimental. It has only been tried in Chromium.

    stet run --watch    # serves it at http://127.0.0.1:8080
    stet prove
    stet test           # needs Chromium
    stet release        # writes the site to site/dist

## How to play

- **Click the road** to set out a cone. Drag a cone to move it, or click it to put it back.
- **Click a chalk outline** to send the less busy painter, and again to call that off. Pick Rosa or Otis first to choose who goes, or to touch up a finished marking.
- **Guard the paint for 14 seconds.** Leave a lane open, since a driver who's walled in honks and then throws a cone back on the truck.
- **Call the drone** when you're done, or it comes when time runs out. Either way it waits for the paint to dry.

You can move cones and give orders while paused. Help lists the keys. On a phone, a swipe scrolls the road, so cones are moved by tapping.

The score is how much of the plan is covered, with each marking counting the same, scaled down by the paint that's anywhere else.

## Its rules

The brief's rules are kept in site/src/rules, which has no vars or views.

**A tire can print only paint that it has picked up** (tire.stet).
- Proved: a tire starts clean, picks up paint only where it's wet, and has never printed more of a color than it has picked up. When a vehicle moves, the road's total of each color changes by just what its tires gave or took.
- Only tested: that a tire does pick paint up, where its prints land, how they fade, and when paint dries.

**Drivers steer by the markings actually on the road** (sight.stet, helm.stet). Their code is given the paint, and never the plan.
- Proved: whenever a driver picks a lane, they aim for its middle, and there's visible paint at the spots that they took to mark it.
- Only tested: that they do find lanes and put them in the right place, follow tire tracks, and turn only where they can read an arrow. On bare asphalt they keep to their own half of the road.

**Drivers never drive through a cone** (street.stet). This is checked on every move, and a move that fails the check doesn't happen.
- Proved: whatever the drivers and the player try, every vehicle's rectangle stays at least 11 pixels from the middle of every cone, and none of its corners goes more than 8 pixels in a move. Any move that meets both conditions is made.
- Only tested: that vehicles are clear of cones in the frames between moves too, that drivers find a way round, and that nobody is stuck for good.

**Cones on the road and on the truck always add up to the same number** (cones.stet).
- Proved: they add up to ten, and the truck never has fewer than none.

It's also proved that of two crossing roads, one always has a red light. So is the score's formula: more stray paint never raises it, and it's 100 just when coverage is full and nothing is stray. Measuring those two from the road is only tested.

The painters, the clock, the controls and what the page draws are only tested. No test checks what the sounds are like. Vehicles brake for each other, but two that are deadlocked may overlap as one squeezes past.

## The code

- site/src/rules is the simulation, and shift.stet puts it together.
- site/src/picture draws on the canvas.
- game.stet has the page's state, hand.stet and keys.stet have its input, and app.stet is the top of its views.

The page uses Stet's look, icons, dialog, toasts, tabs, shortcuts and, for the final picture, zoomable. Three parts were left out. The road isn't zoomable during play, since a drag there moves a cone. The report's figures are a description list and not a data_table, since they aren't rows of records. The line under the road takes the place of tooltips, which attach to elements and not to things on a canvas.
