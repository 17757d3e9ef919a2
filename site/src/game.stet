// The game's state, and the loop that moves it on.
import widgets/dialog
import ./notice
import ./picture/effects { Flight }
import ./records
import ./rules/crew { Job }
import ./rules/history { Undone }
import ./rules/painter { Name }
import ./rules/score { Score }
import ./rules/shift { Shift }
import ./rules/squares { Square }
import ./rules/ticks
import ./rules/vector { Vector }
import ./rules/work_order { WorkOrder }
import ./sound
import ./wording

// A hidden tab gets no frames, so a longer gap between two only counts as this many milliseconds.
const longest_frame = 250.0

pub type Phase = briefing | playing | paused | report

pub var phase = Phase.briefing
pub var current = new_shift(:sunday)

// This counts the shifts, so that the canvas can tell when it has a new road to draw.
pub var shift_number = 0

// How far the picture is from the last tick to the next, from 0 to 1.
pub var tick_share = 0.0

// A survey reads the whole road, so it's only made once a second, after a square, and at the end.
pub var latest_score = Score {}

// Whether this shift has had 5 points lost to tracks yet.
pub var has_had_bad_tracks = false

pub var flights: List<Flight> = []

pub live is_on_shift = @phase is :playing | :paused

// A seed decides a shift's traffic, so a test can play a known shift by providing its own.
pub port Seeds {
  next() -> Int
}

pub data RandomSeeds {}

pub RandomSeeds is Seeds {
  fn next(self) -> Int { Random.below(1_000_000) }
}

fn new_shift(work_order: WorkOrder) -> Shift { Shift(work_order, Seeds.next()) }

task run {
  run while @phase is :briefing | :playing

  var last_frame = await Window.next_frame()
  loop {
    now = await Window.next_frame()
    due = @tick_share + min(now - last_frame, longest_frame) * F64(ticks.per_second) / 1000.0
    (last_frame, @tick_share) = (now, due - due.floor())
    for _ in 0..due.floor().to_int_clamped() {
      if @phase == :briefing { @current.idle() } else if @phase == :playing { tick() }
    }
  }
}

fn tick() {
  scrubbed = @current.crew.squares_scrubbed
  for incident in @current.advance() {
    match incident {
      :honked(kind) => sound.horn(kind)
      :threw_cone(from) => @flights.push(Flight { from, thrown_at: @current.now })
    }
  }

  @flights.retain(flight => not flight.has_landed(@current.now))
  if @current.crew.has_just_dried(@current.now) { sound.dry() }
  is_over = @current.period() == :over
  if is_over or @current.crew.squares_scrubbed > scrubbed or @current.now % ticks.per_second == 0 {
    @latest_score = score.survey(@current.road, @current.plan)
    if @latest_score.lost_to_tracks() >= 5 { @has_had_bad_tracks = true }
  }

  if is_over {
    @phase = :report
    records.record(@current.work_order, @latest_score.resemblance)
  }
}

// Shows a work order's road, with the clock stopped.
pub fn brief(work_order: WorkOrder) {
  @current = new_shift(work_order)
  @shift_number += 1
  notice.clear()
  (@phase, @latest_score, @has_had_bad_tracks, @flights) = (:briefing, Score {}, false, [])
}

pub fn start() { @phase = :playing }

pub fn toggle_pause() {
  if @is_on_shift {
    @phase = if @phase == :paused { :playing } else { :paused }
  }
}

pub action call_drone() {
  skip if running

  earlier = @phase
  @phase = :paused
  is_sure = @current.is_all_done()
    or await dialog.confirm(
      "Finish with {wording.work_left(@current)}?",
      detail: "The painters will stop, and the drone takes its picture once the paint is dry.",
      accept: "Finish",
      decline: "Keep working",
    )

  if is_sure { @current.knock_off() }
  @phase = if is_sure { :playing } else { earlier }
}

pub live can_undo = not @current.history.changes.is_empty()

pub fn label_of(marking: Int) -> Text { @current.plan.markings[marking].label() }

// Only this file can change the shift, so the player's moves come through here.
pub fn put_cone(spot: Vector, from: Vector?) { @current.put_cone(spot, from) }
pub fn put_back_cone(cone: Vector) { @current.put_back_cone(cone) }
pub fn collect_cones() { @current.collect_cones() }
pub fn undo() -> Undone? { @current.undo() }
pub fn send(name: Name, marking: Int) { @current.send(name, marking) }
pub fn send_to_scrub(name: Name, square: Square) { @current.send_to_scrub(name, square) }
pub fn call_off(job: Job) { @current.call_off(job) }
