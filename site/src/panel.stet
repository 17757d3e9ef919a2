// The figures and controls beside the road.
import icons { Icon }
import ./game
import ./hand
import ./picture/people
import ./rules/cones
import ./rules/painter { Activity, Name }

pub view Panel() {
  <aside class="panel">
    <ConeRack/>
    <CrewList/>
  </aside>
}

view ConeRack() {
  live on_truck = game.current.traffic.street.cones.on_truck
  live on_road = game.current.traffic.street.cones.on_road.size

  <section>
    <header>
      <h2>"Cones"</h2>
      <button class="small ghost" disabled={@on_road == 0} on.click={game.collect_cones()}>
        "Collect all"
      </button>
    </header>
    <div class="rack" aria-hidden="true">
      for n in 0..cones.supply {
        <span class.out={n >= @on_truck}><Icon name={icons.traffic_cone}/></span>
      }
    </div>
    <p id="cone-count" class="muted">"{@on_truck} on the truck, {@on_road} on the road"</p>
  </section>
}

view CrewList() {
  <section>
    <header><h2>"Painters"</h2></header>
    for name in Name.all { <PainterCard name={name}/> }
    <p class="muted">"Pick one for the next job, or the less busy one goes."</p>
  </section>
}

view PainterCard(name: Name) {
  live doing =
    describe(game.current.crew.painters[Int(name)].activity, game.current.crew.queue_of(name))

  <button
    class="plain painter"
    aria-label={name.label}
    aria-pressed={hand.chosen == name}
    style.color={people.color_of(name)}
    on.click={hand.choose(name)}
  >
    <Icon name={icons.hard_hat}/>
    <strong>{name.label}</strong>
    <small>{@doing}</small>
  </button>
}

fn describe(activity: Activity, queue: [Int]) -> Text {
  marking = game.label_of(queue.first() else return "Waiting for a job")
  rest = if queue.size > 1 { ", then {queue.size - 1} more" } else { "" }
  match activity {
    :spraying => "Painting the {marking}{rest}"
    :giving_way => "Held up by traffic{rest}"
    :walking | :resting => "Off to the {marking}{rest}"
  }
}
