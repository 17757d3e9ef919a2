// The canvas on which the game is played.
import browser
import ./game
import ./picture/scene { Scene }

// The canvas has a pixel for each of the screen's, within reason.
fn sharp_width(canvas: HTMLCanvasElement) -> Int {
  (F64(canvas.client_width) * window.device_pixel_ratio).to_int_clamped(300, 2160)
}

fn animate(canvas: HTMLCanvasElement) {
  pen = canvas.get_context("2d") else return
  loop {
    var kept = Scene(game.current, sharp_width(canvas))
    canvas.width = kept.width
    canvas.height = scene.height_for(kept.width)
    while kept.width == sharp_width(canvas) {
      kept.draw_road(pen, game.current)
      scene.draw_traffic(pen, game.current, game.tick_share)
      _ = await Window.next_frame()
    }
  }
}

pub view Stage() {
  <canvas
    id="road"
    role="img"
    aria-label="The intersection"
    on.mount={await animate(element)}
  ></canvas>
}
