// Wet Paint Ahead: a game about repainting an intersection without closing it.
import icons { Icon }
import widgets/toasts
import ./hand
import ./panel { Panel }
import ./stage { Stage }

view Page() {
  <div class="game dark">
    <header class="masthead">
      <h1><Icon name={icons.traffic_cone}/>"Wet Paint Ahead"</h1>
    </header>
    <main>
      <div class="stage"><Stage/></div>
      <p id="hint" role="status">{hand.hint}</p>
    </main>
    <Panel/>
    <toasts.ToastList/>
  </div>
}
