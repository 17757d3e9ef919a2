// The figures and controls beside the road.
import icons { Icon }
import ./game
import ./rules/cones

pub view Panel() {
  <aside class="panel">
    <ConeRack/>
  </aside>
}

view ConeRack() {
  live on_truck = game.current.traffic.street.cones.on_truck
  live on_road = game.current.traffic.street.cones.on_road.size

  <section>
    <header>
      <h2>"Cones"</h2>
      <button class="small ghost" disabled={@on_road == 0} on.click={game.collect_cones()}>
        "Collect all"
      </button>
    </header>
    <div class="rack" aria-hidden="true">
      for n in 0..cones.supply {
        <span class.out={n >= @on_truck}><Icon name={icons.traffic_cone}/></span>
      }
    </div>
    <p id="cone-count" class="muted">"{@on_truck} on the truck, {@on_road} on the road"</p>
  </section>
}
