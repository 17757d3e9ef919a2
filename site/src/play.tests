// Helpers for the page's tests. Their coordinates are the map's, whatever size the canvas has.
import test_tabs { BrowserTab, TestColor, becomes_true, css, open_blank_tab, wait }
import ./game { Seeds }
import ./rules/plan { Plan }
import ./rules/roads { Arm }

// What the panel says while neither painter has a job, and while no cone is out.
pub const idle = "Waiting for a job | Waiting for a job"
pub const no_cones = "10 on the truck, 0 on the road"

// This gives every shift the traffic of seed 1, for tests that rely on where the vehicles are.
pub data SeedOne {}

pub SeedOne is Seeds {
  fn next(self) -> Int { 1 }
}

// A touch screen changes the page's layout, so a phone isn't just a narrow window.
pub data Screen { width: Int, height: Int, is_touch: Bool = false }

pub const desktop = Screen { width: 1280, height: 800 }
pub const narrow_window = Screen { width: 390, height: 800 }
pub const phone = touch_screen(390, 800)

pub fn touch_screen(width: Int, height: Int) -> Screen { Screen { width, height, is_touch: true } }

// Every frame is drawn in software, so the tests ask for few.
pub fn open_briefing(screen: Screen = desktop) -> BrowserTab {
  tab = open_blank_tab()
  if screen.is_touch { tab.add_touch_screen() }
  tab.set_frame_rate(4)
  tab.resize(screen.width, screen.height)
  tab.visit("/")
  tab
}

// Starts Sunday morning.
pub fn open_game(screen: Screen = desktop) -> BrowserTab {
  tab = open_briefing(screen)
  if screen.is_touch { tab.tap("Start the shift") } else { tab.click("Start the shift") }
  tab
}

// How many of the screen's pixels this canvas gives to each of the map's.
fn scale(tab: BrowserTab, canvas: Str = "#road") -> F64 {
  tab.bounding_box(css(canvas)).width / 1080.0
}

// The spot on the map that's under the middle of the target.
pub fn spot_under(tab: BrowserTab, target: Str) -> (F64, F64) {
  (box, road) = (tab.bounding_box(target), tab.bounding_box(css("#road")))
  (right, down) = (box.x + box.width / 2.0 - road.x, box.y + box.height / 2.0 - road.y)
  (right / scale(tab), down / scale(tab))
}

pub fn point(tab: BrowserTab, x: F64, y: F64) {
  tab.point_at(css("#road"), x * scale(tab), y * scale(tab))
}

pub fn grab(tab: BrowserTab, x: F64, y: F64) {
  point(tab, x, y)
  tab.pointer_down()
}

pub fn drop(tab: BrowserTab, x: F64, y: F64) {
  point(tab, x, y)
  tab.pointer_up()
}

pub fn click(tab: BrowserTab, x: F64, y: F64) {
  grab(tab, x, y)
  tab.pointer_up()
}

pub fn touch(tab: BrowserTab, x: F64, y: F64, finger: Int = 1) {
  tab.finger_down(css("#road"), x * scale(tab), y * scale(tab), finger: finger)
}

pub fn move_finger(tab: BrowserTab, x: F64, y: F64) {
  tab.finger_move(css("#road"), x * scale(tab), y * scale(tab))
}

pub fn tap(tab: BrowserTab, x: F64, y: F64) {
  touch(tab, x, y)
  tab.finger_up()
}

// A touch that slides by each of these moves in turn. They're in the screen's pixels, from its
// start.
pub fn slide(tab: BrowserTab, x: F64, y: F64, moves: [(F64, F64)]) {
  (from_x, from_y) = (x * scale(tab), y * scale(tab))
  tab.finger_down(css("#road"), from_x, from_y)
  for (right, down) in moves { tab.finger_move(css("#road"), from_x + right, from_y + down) }
  tab.finger_up()
}

pub fn color_on(tab: BrowserTab, canvas: Str, x: F64, y: F64) -> TestColor {
  zoom = scale(tab, canvas: canvas)
  tab.color_at(css(canvas), x * zoom, y * zoom)
}

// The color on the road, once the next frame has been drawn.
pub fn color(tab: BrowserTab, x: F64, y: F64) -> TestColor {
  wait(250ms)
  color_on(tab, "#road", x, y)
}

pub fn shows_cone(tab: BrowserTab, x: F64, y: F64) -> Bool {
  color(tab, x, y) == TestColor { r: 255, g: 116, b: 24, a: 255 }
}

pub fn text(tab: BrowserTab, selector: Str) -> Text { tab.texts(css(selector)).join(" | ") }

// Orders all the markings from Rosa and Otis by turns, before any time has passed.
pub fn order_everything(tab: BrowserTab) {
  tab.press("p")
  for i, marking in Plan([Arm.west]).markings {
    tab.press("{i % 2 + 1}")
    click(tab, marking.bounds.middle().x, marking.bounds.middle().y)
  }

  tab.press("p")
}

// Calls the drone with markings still to paint, and waits for the report.
pub fn finish(tab: BrowserTab) {
  tab.click("Call the drone")
  tab.click("Finish")
  expect becomes_true(15s, () => tab.is_visible("Try again"))
}

pub fn save_picture(tab: BrowserTab) {
  tab.click("Save the picture")

  // The browser encodes the picture in real time, which the page's simulated clock doesn't measure.
  while tab.is_disabled("Save the picture") { wait(100ms) }
}

// Unlike the helpers above, this takes a place in the window, and a way to go in its pixels.
pub fn swipe(tab: BrowserTab, x: F64, y: F64, right: F64, down: F64) {
  whole = tab.bounding_box(css(".game"))
  tab.finger_down(css(".game"), x - whole.x, y - whole.y)
  tab.finger_move(css(".game"), x - whole.x + right, y - whole.y + down)
  tab.finger_up()
}

pub fn is_in_sight(tab: BrowserTab, target: Str, screen: Screen) -> Bool {
  box = tab.bounding_box(target)
  0.0 <= box.x <= F64(screen.width) - box.width and 0.0 <= box.y <= F64(screen.height) - box.height
}

pub fn is_spot_in_sight(tab: BrowserTab, x: F64, y: F64, screen: Screen) -> Bool {
  road = tab.bounding_box(css("#road"))
  0.0 <= road.x + x * scale(tab) < F64(screen.width)
    and 0.0 <= road.y + y * scale(tab) < F64(screen.height)
}

// Swipes from the middle of the window until all of the target is in sight.
pub fn swipe_to(tab: BrowserTab, target: Str, screen: Screen) {
  (width, height) = (F64(screen.width), F64(screen.height))
  for _ in 0..12 {
    if is_in_sight(tab, target, screen) { return }
    down = height * if tab.bounding_box(target).y < 0.0 { 0.45 } else { -0.45 }
    swipe(tab, width / 2.0, height / 2.0, 0.0, down)
  }

  expect is_in_sight(tab, target, screen)
}
