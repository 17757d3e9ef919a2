// The first screen, which explains the job and offers the work orders.
import icons { Icon }
import ./game
import ./records
import ./rules/cones
import ./rules/pavement
import ./rules/ticks
import ./rules/work_order { WorkOrder }

pub view Briefing() {
  <section class="briefing paper light" aria-label="Work order">
    <p class="letterhead">"Department of Streets · Work order"</p>
    <h2>"Repaint the intersection. Don't close it."</h2>
    <p>
      "Every tire that touches wet paint prints it down the road, "
      "and later drivers take those tracks for lanes."
    </p>
    <Steps/>
    <fieldset aria-label="Shift">
      for work_order in WorkOrder.all { <Choice work_order={work_order}/> }
    </fieldset>
    <button class="go" on.click={game.start()}>"Start the shift"</button>
  </section>
}

pub view Steps() {
  <ol class="steps">
    <li>
      <Icon name={icons.traffic_cone}/>
      <span>
        <strong>"Click the road"</strong>
        " to cone off a marking. Leave a lane open, or drivers will throw your cones back."
      </span>
    </li>
    <li>
      <Icon name={icons.paint_roller}/>
      <span><strong>"Click its chalk outline,"</strong>" and Rosa or Otis will paint it."</span>
    </li>
    <li>
      <Icon name={icons.timer}/>
      <span>
        <strong>"Guard it for {ticks.to_seconds(pavement.drying_time)} seconds,"</strong>
        " then drag the cones to the next one. You only have {cones.supply}."
      </span>
    </li>
  </ol>
}

view Choice(work_order: WorkOrder) {
  <label class="choice">
    <input
      type="radio"
      name="order"
      aria-label={work_order.title}
      checked={game.current.work_order == work_order}
      on.change={game.brief(work_order)}
    />
    <span>
      <strong>{work_order.title}</strong>
      <small>"{work_order.summary} · {work_order.minutes} min"</small>
    </span>
    if records.best(work_order) is some(best) { <span class="badge">"Best {best}%"</span> }
  </label>
}
