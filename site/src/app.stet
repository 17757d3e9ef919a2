// Wet Paint Ahead: a game about repainting an intersection without closing it.
import icons { Drawing, Icon }
import router
import widgets/dialog
import widgets/toasts
import ./briefing { Briefing }
import ./game { RandomSeeds, Seeds }
import ./hand
import ./hint
import ./keys { Help }
import ./notice { Notices }
import ./panel { Panel }
import ./report { Prints, Report }
import ./rules/crew
import ./rules/pavement { Layer }
import ./rules/plan
import ./rules/scrubbing
import ./rules/spraying
import ./rules/tire
import ./sound
import ./stage { Stage }
import ./tools

// Nothing on the page puts paint on a road but a painter, a tire, or laying out a new shift. Only a
// painter's is wet. Scrubbing only takes paint away.
claim never uses Layer.set_depth except [
  spraying.spray,
  tire.Film.press,
  plan.lay_dry,
  scrubbing.wipe,
]

claim never uses Layer.coat except [spraying.spray]

// Only the crew sprays, in its own tick.
claim never uses spraying.spray except [crew.Crew.advance]

// Every stroke is made for an order, whose first stroke uses a load.
claim never uses scrubbing.wipe except [crew.Crew.scrub]

// A toast lies over whatever is in the window's corner, so only the report may show one.
claim never uses toasts.show except [report.save_picture]

with Seeds = RandomSeeds {}

task protect_work {
  run while game.phase != :briefing and not report.is_picture_saved

  await router.ask_before_leaving("Leave, and lose this shift's picture?")
}

view Page() {
  <div class="game dark" on.keydown={keys.press(event)}>
    <Masthead/>
    <main>
      if game.phase == :report { <Prints/> } else { <Site/> }
    </main>
    match game.phase {
      :briefing => <Briefing/>
      :playing | :paused => <Panel/>
      :report => <Report/>
    }
    <dialog.ConfirmDialog/>
    <toasts.ToastList/>
  </div>
}

view Masthead() {
  <header class="masthead">
    <h1><Icon name={icons.traffic_cone}/>"Wet Paint Ahead"</h1>
    if game.is_on_shift {
      <HelpButton/>
      <button class="ghost" on.click={game.toggle_pause()}>
        <Icon name={if game.phase == :paused { icons.play } else { icons.pause }}/>
        <span>
          if game.phase == :paused { "Resume" } else { "Pause" }
        </span>
      </button>
    }
    <button class="ghost" aria-label="Sound" aria-pressed={sound.is_on} on.click={sound.toggle()}>
      <Icon name={if sound.is_on { icons.volume_2 } else { icons.volume_x }}/>
    </button>
  </header>
}

// The game waits while the help is open, and then goes back to how it was.
view HelpButton() {
  var is_open = false
  var was_playing = false

  fn set_open(is_wanted: Bool) {
    if is_wanted { @was_playing = game.phase == :playing }
    if @was_playing { game.toggle_pause() }
    @is_open = is_wanted
  }

  <button class="ghost" on.click={set_open(true)}>
    <Icon name={icons.info}/><span>"Help"</span>
  </button>
  if @is_open { <Help on.close={set_open(false)}/> }
}

view Site() {
  <div>
    <div class="stage"><Stage/></div>
    <Notices area={:road}/>
  </div>
  if game.phase == :paused {
    <p class="banner">"Paused. You can still move cones and give orders."</p>
  } else if game.current.period() == :drying {
    <p class="banner">"The drone is waiting for the last paint to dry."</p>
  }
  <div class="under-road">
    if game.is_on_shift {
      <Toggle
        id="place-cones"
        label="Place cones"
        icon={icons.traffic_cone}
        is_on={tools.chosen == :cones}
        on.click={tools.toggle_cones()}
      />
      <Toggle
        id="scrub"
        label="Scrub"
        icon={icons.brush_cleaning}
        is_on={tools.is_scrubbing}
        on.click={tools.toggle_scrub()}
      />
      <button disabled={not game.can_undo} on.click={hand.undo()}>
        <Icon name={icons.undo_2}/>
        "Undo"
      </button>
    }
    <div class="hint-line">
      <p id="hint" role="status">{hint.line}</p>
      <Notices area={:hint}/>
    </div>
  </div>
}

view Toggle(label: Str, icon: Drawing, is_on: Bool, ...button) {
  <button class="toggle" aria-label={label} aria-pressed={is_on} ...>
    <Icon name={icon}/>
    {label}
    <small>
      if is_on { "On" } else { "Off" }
    </small>
  </button>
}
