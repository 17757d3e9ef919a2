// The canvas on which the game is played.
import browser
import ./gains
import ./game
import ./hand
import ./picture/jobs
import ./picture/pointer
import ./picture/scene { Scene }
import ./picture/shapes { Pen }
import ./rules/gesture { Place, Pointer }
import ./rules/grid
import ./rules/roads
import ./rules/vector { Vector }

// The canvas has a pixel for each of the screen's, within reason.
fn sharp_width(canvas: HTMLCanvasElement) -> Int {
  (F64(canvas.client_width) * window.device_pixel_ratio).to_int_clamped(300, 2160)
}

fn animate(canvas: HTMLCanvasElement) {
  pen = canvas.get_context("2d") else return
  loop {
    var kept = Scene(game.current, sharp_width(canvas))
    canvas.width = kept.width
    canvas.height = scene.height_for(kept.width)
    shown = game.shift_number
    while kept.width == sharp_width(canvas) and shown == game.shift_number {
      kept.draw(pen, game.current, game.flights, gains.by_square, game.tick_share)
      draw_hand(pen)
      _ = await Window.next_frame()
    }
  }
}

fn draw_hand(pen: Pen) {
  spot = hand.spot else return
  street = game.current.traffic.street
  if hand.grip is some(grip) and grip.is_dragged() and grip.held != :nothing {
    is_moving = street.cones.has(grip.cone())
    if is_moving { pointer.tether(pen, grip.from.on_map, spot) }
    is_returning = is_moving and not roads.is_on_road(spot)
    pointer.ghost_cone(pen, spot, is_returning or street.refusal(spot, grip.cone()) is none)
    return
  }

  match hand.pointed_at {
    :cone(cone) => pointer.halo(pen, cone)
    :job(job, _) | :order(job) => jobs.outline(pen, game.current, job, "#ffffff")
    :road => pointer.ghost_cone(pen, spot, street.refusal(spot, none) is none)
    :truck | :nothing => if game.is_on_shift { pointer.dot(pen, spot) }
  }
}

fn place_of(event: PointerEvent) -> Place {
  Place {
    on_map: Vector(event.x, event.y) * (F64(grid.width) / event.width),
    on_screen: Vector(event.client_x, event.client_y),
  }
}

// The style sheet decides what a phone is, by letting a touch on the road scroll. A pen slips and
// scrolls as a finger does.
fn pointer_of(event: PointerEvent) -> Pointer {
  if not event.touch and not event.pen { return :mouse }
  road = document.get_element_by_id("road") else panic("the road has gone")
  if window.get_computed_style(road).touch_action == "none" { :finger } else { :finger_on_phone }
}

pub view Stage() {
  live spot = hand.spot else roads.center

  <div class="map">
    <Road/>
    // The canvas draws the pointer. This only gives the keyboard something to scroll to.
    <span
      id="pointer"
      style.left="{100.0 * @spot.x / F64(grid.width)}%"
      style.top="{100.0 * @spot.y / F64(grid.height)}%"
    ></span>
  </div>
}

view Road() {
  <canvas
    id="road"
    role="application"
    aria-label="The intersection. The arrow keys point, and Enter clicks."
    tabindex="0"
    on.keydown.enter={if not event.repeat { hand.click_in_place() }}
    class.can-grab={hand.pointed_at is :cone(_) | :truck}
    on.mount={await animate(element)}
    on.pointerdown={
      if event.button == 0 { hand.press(place_of(event), pointer_of(event), event.id) }
    }
    on.pointermove={hand.move(place_of(event), event.id)}
    on.pointerup={hand.release(place_of(event), event.id)}
    on.pointercancel={hand.withdraw()}
    on.pointerleave={if hand.grip is none { hand.withdraw() }}
  ></canvas>
}
