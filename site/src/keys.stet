// Playing from the keyboard, and the help that explains it.
import widgets/dialog
import widgets/shortcuts { Command }
import ./briefing { Steps }
import ./game
import ./hand
import ./moves
import ./rules/painter { Name }
import ./rules/vector { Vector }
import ./rules/water
import ./tools

const nudge_distance = 12.0

type Move = nudge(Vector) | cone | scrub | choose(Name) | collect | undo | pause

live commands: List<Command<Move>> = [
  Command { id: Move.nudge(Vector(-1.0, 0.0)), label: "Point further left", keys: "left" },
  Command { id: Move.nudge(Vector(1.0, 0.0)), label: "Point further right", keys: "right" },
  Command { id: Move.nudge(Vector(0.0, -1.0)), label: "Point further up", keys: "up" },
  Command { id: Move.nudge(Vector(0.0, 1.0)), label: "Point further down", keys: "down" },
  Command { id: Move.cone, label: "Set out a cone, even on chalk", keys: "c" },
  Command { id: Move.collect, label: "Collect all the cones", keys: "x" },
  Command { id: Move.undo, label: "Undo a change to the cones", keys: "z" },
  Command { id: Move.undo, label: "Undo, the same as Z", keys: "mod+z" },
  Command { id: Move.scrub, label: "Turn Scrub on or off", keys: "s" },
  Command { id: Move.choose(:rosa), label: "Pick Rosa", keys: "1" },
  Command { id: Move.choose(:otis), label: "Pick Otis", keys: "2" },
  Command { id: Move.pause, label: "Pause or resume", keys: "p" },
]

var listener = shortcuts.Listener()

pub fn press(event: KeyEvent) {
  if not game.is_on_shift { return }
  move = @listener.press(event, @commands) else return
  if event.repeat and move is not :nudge(_) { return }
  match move {
    :nudge(direction) => {
      // Enter goes to whatever has the focus, and should now act on the road.
      Window.focus("road")
      hand.nudge(direction * nudge_distance)
      Window.scroll_into_view("pointer")
    }
    :cone => if hand.spot is some(spot) { moves.put_cone(spot, none) }
    :scrub => tools.toggle_scrub()
    :choose(name) => tools.pick(name)
    :collect => game.collect_cones()
    :undo => hand.undo()
    :pause => game.toggle_pause()
  }
}

pub view Help(on.close) {
  <dialog.Dialog class="help" aria-label="How to play" on.close={on.close()}>
    <h2>"How to play"</h2>
    <Steps/>
    <p>
      "Drivers only just miss a cone, and cyclists slip through small gaps. "
      "But cones on both of a lane's lines close it, to cars as well as buses. "
      "Paint the lines first, since drivers keep to lanes that they can see, and use the red lights."
    </p>
    <p>
      "To put a cone on chalk, turn on "<strong>"Place cones"</strong>
      ", under the road. Until you turn it off or pick a painter, no click sends one."
    </p>
    <p>
      "If you slip, "<strong>"Undo"</strong>
      " takes back your latest change to the cones, and then the one before, as far as the start of "
      "the shift. If a vehicle is on a cone's spot, press it again once that has passed. "
      "Orders for painters aren't undone, and there's no redo."
    </p>
    <p>
      "To get rid of tracks, turn on "<strong>"Scrub"</strong>
      " and click an outlined square, whose number is the points that you'd gain. "
      "Click it again to call it off. A square takes a painter about 4 seconds, and one of the shift's "
      "{water.supply} loads of water, which you get back if you call it off before the work starts. "
      "Markings are never harmed."
    </p>
    <p>"On a keyboard, Enter clicks wherever you're pointing."</p>
    <shortcuts.Sheet commands={@commands}/>
    <button class="go" on.click={on.close()}>"Back to work"</button>
  </dialog.Dialog>
}
