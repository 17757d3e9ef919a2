// Wet Paint Ahead: a game about repainting an intersection without closing it.
import ./stage { Stage }

view Page() {
  <main><Stage/></main>
}
