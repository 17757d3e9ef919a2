// What a move did, or why it was refused. Only the latest notice shows.
import page

// A notice needs this many pixels of the road to be in sight.
const least_road = 100.0

// A notice stays within one of these, since neither has a button or the clock in it.
pub type Area = road | hint

data Notice { number: Int, text: Text, area: Area }

var latest: Notice? = none

pub action show(text: Text) {
  restart if running

  is_road_in_sight = page.rect(".stage") is some(road) and road.y + road.height >= least_road
  area: Area = if is_road_in_sight { :road } else { :hint }
  @latest = Notice { number: (@latest?.number else 0) + 1, text, area }

  // A key can be pressed with the hint out of sight too.
  if area == :hint { Window.scroll_into_view("hint") }
  await sleep(3s)
  clear()
}

pub fn clear() { @latest = none }

pub view Notices(area: Area) {
  <div class="notices" role="status">
    if @latest is some(notice) and notice.area == area {
      // The key has a notice that's repeated announced again.
      <p class="toast" key={notice.number}>{notice.text}</p>
    }
  </div>
}
