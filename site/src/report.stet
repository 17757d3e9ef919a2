// The end of a shift: the aerial picture, the plan to compare it with, and the score.
import browser
import icons { Icon }
import extra/zoomable { Zoomable }
import widgets/tabs
import widgets/toasts
import ./game
import ./picture/prints
import ./records
import ./rules/score
import ./rules/work_order { WorkOrder }

table Print | label: Str {
  aerial    | "Aerial picture"
  blueprint | "The plan"
}

fn develop(canvas: HTMLCanvasElement, print: Print) {
  canvas.width = 2160
  canvas.height = 1440
  pen = canvas.get_context("2d") else return
  match print {
    :aerial => prints.aerial(pen, game.current, game.latest_score.resemblance)
    :blueprint => prints.blueprint(pen, game.current)
  }
}

// The number of the last shift whose picture was saved.
var saved_shift: Int? = none
pub live is_picture_saved = @saved_shift == game.shift_number

action save_picture() {
  skip if running

  pictured = game.shift_number
  canvas = document.create_element("canvas")
  develop(canvas, :aerial)
  if await canvas.blob("image/png") is some(image) {
    Files.download(File([image], "wet-paint-ahead.png", type: "image/png"))
    @saved_shift = pictured
  } else {
    toasts.show("This browser couldn't save the picture.", kind: :error)
  }
}

pub view Prints() {
  var shown = Print.aerial

  <tabs.Panel id="prints" class="print">
    <Zoomable label="The intersection from above">
      <canvas
        id="print"
        key={@shown}
        role="img"
        aria-label={@shown.label}
        on.mount={develop(element, @shown)}
      ></canvas>
    </Zoomable>
  </tabs.Panel>
  <tabs.Tabs
    id="prints"
    aria-label="Pictures"
    items={Print.all}
    selected={@shown}
    on.select={@shown = value}
  >
    view label(print) { {print.label} }
  </tabs.Tabs>
}

pub view Report() {
  live grade = score.grade_for(game.latest_score.resemblance)

  // The focus scrolls to the report, and the picture is above that on a phone.
  task open_on_the_picture {
    Window.focus("report")
    Window.scroll("html", 0, 0)
  }

  <aside id="report" class="report paper light" aria-label="Inspection report" tabindex="-1">
    <p class="letterhead">"Inspection report"</p>
    <header>
      <h2 id="score">"{game.latest_score.resemblance}% "<small>"like the plan"</small></h2>
      <span class="stamp grade-{@grade.name}">{@grade.letter}</span>
    </header>
    <p>{@grade.remark}</p>
    <Findings/>
    <NextSteps/>
  </aside>
}

view Findings() {
  <dl class="figures">
    <div><dt>"Plan covered"</dt><dd id="coverage">"{game.latest_score.coverage}%"</dd></div>
    <div>
      <dt>"Lost to tire tracks"</dt><dd id="penalty">"{game.latest_score.lost_to_tracks()}%"</dd>
    </div>
    <div>
      <dt>"Markings painted"</dt>
      <dd id="painted">"{game.current.painted_count()} of {game.current.plan.markings.size}"</dd>
    </div>
    <div>
      <dt>"Squares scrubbed"</dt><dd id="scrubbed">"{game.current.crew.squares_scrubbed}"</dd>
    </div>
    <div><dt>"Vehicles in the paint"</dt><dd id="smeared">"{game.current.smeared.size}"</dd></div>
    <div><dt>"Drivers led astray"</dt><dd id="misled">"{game.current.misled.size}"</dd></div>
    if records.best(game.current.work_order) is some(best) {
      <div><dt>"Your best"</dt><dd id="best">"{best}%"</dd></div>
    }
  </dl>
}

view NextSteps() {
  var is_new = true
  live next_work_order = WorkOrder.all.get(Int(game.current.work_order) + 1)

  // These buttons appear where "Call the drone" was, so a double click would discard the picture.
  task settle {
    await sleep(1s)
    @is_new = false
  }

  <footer>
    <button disabled={save_picture.running} on.click={save_picture()}>
      <Icon name={icons.download}/>"Save the picture"
    </button>
    <button
      class.go={@next_work_order is none}
      disabled={@is_new}
      on.click={game.brief(game.current.work_order)}
    >
      "Try again"
    </button>
    if @next_work_order is some(work_order) {
      <button class="go" disabled={@is_new} on.click={game.brief(work_order)}>
        "Next: {work_order.title}"
      </button>
    }
  </footer>
}
