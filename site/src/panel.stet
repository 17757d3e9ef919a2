// The figures and controls beside the road.
import icons { Icon }
import ./game
import ./picture/people
import ./rules/cones
import ./rules/crew { Job }
import ./rules/painter { Activity, Name }
import ./rules/ticks
import ./tools

pub view Panel() {
  <aside class="panel">
    <Scoreboard/>
    <ConeRack/>
    <CrewList/>
    <button
      class.go={game.current.is_all_done()}
      disabled={game.current.period() != :working}
      on.click={game.call_drone()}
    >
      <Icon name={icons.camera}/>
      "Call the drone"
    </button>
  </aside>
}

view ConeRack() {
  live on_truck = game.current.traffic.street.cones.on_truck
  live on_road = game.current.traffic.street.cones.on_road.size

  <section>
    <header>
      <h2>"Cones"</h2>
      <button class="small ghost" disabled={@on_road == 0} on.click={game.collect_cones()}>
        "Collect all"
      </button>
    </header>
    <div class="rack" aria-hidden="true">
      for n in 0..cones.supply {
        <span class.out={n >= @on_truck}><Icon name={icons.traffic_cone}/></span>
      }
    </div>
    <p id="cone-count" class="muted">"{@on_truck} on the truck, {@on_road} on the road"</p>
  </section>
}

view CrewList() {
  live water = game.current.crew.water

  <section>
    <header><h2>"Painters"</h2></header>
    for name in Name.all { <PainterCard name={name}/> }
    <p class="muted">"Pick one for the next job, or the less busy one goes."</p>
    <p>
      "Water: "
      <span id="water">"{@water.left} left, {@water.set_aside} set aside, {@water.used} used"</span>
    </p>
  </section>
}

view PainterCard(name: Name) {
  live doing =
    describe(game.current.crew.painters[Int(name)].activity, game.current.crew.queue_of(name))

  <button
    class="plain painter"
    aria-label={name.label}
    aria-pressed={tools.chosen.picked() == name}
    style.color={people.color_of(name)}
    on.click={tools.pick(name)}
  >
    <Icon name={icons.hard_hat}/>
    <strong>{name.label}</strong>
    <small>{@doing}</small>
  </button>
}

fn describe(activity: Activity, queue: [Job]) -> Text {
  job = queue.first() else return "Waiting for a job"
  rest = if queue.size > 1 { ", then {queue.size - 1} more" } else { "" }
  match (activity, job) {
    (:giving_way, _) => "Held up by traffic{rest}"
    (:spraying, :paint(marking)) => "Painting the {game.label_of(marking)}{rest}"
    (_, :paint(marking)) => "Off to the {game.label_of(marking)}{rest}"
    (:scrubbing, :scrub(_)) => "Scrubbing a square{rest}"
    (_, :scrub(_)) => "Off to scrub a square{rest}"
  }
}

view Scoreboard() {
  live time = ticks.clock_text(game.current.ticks_left())
  live painted = "{game.current.painted_count()} of {game.current.plan.markings.size}"
  live is_late = game.current.ticks_left() <= 30 * ticks.per_second

  <section>
    <header><h2>{game.current.work_order.title}</h2></header>
    <div id="clock" role="timer" aria-label="Time left" class.late={@is_late}>{@time}</div>
    <dl class="figures">
      <div><dt>"Markings painted"</dt><dd id="painted">{@painted}</dd></div>
      <div>
        <dt>"Like the plan"</dt><dd id="resemblance">"{game.latest_score.resemblance}%"</dd>
      </div>
      <div>
        <dt>"Lost to tire tracks"</dt><dd id="lost">"{game.latest_score.lost_to_tracks()}%"</dd>
      </div>
    </dl>
    <div class="gauge" aria-hidden="true">
      <span style.width="{game.latest_score.resemblance}%"></span>
      <span style.width="{game.latest_score.lost_to_tracks()}%"></span>
    </div>
  </section>
}
