// The sentences that say what a move did, why it was refused, and what work is left.
import ./rules/history { Undone }
import ./rules/scrubbing { ScrubRefusal }
import ./rules/shift { Shift }
import ./rules/street { Refusal }

pub table cone_refusal(refusal: Refusal) -> Str {
  :truck_is_empty  => "The truck is out of cones. Drag one over from somewhere that's dry."
  :off_the_road    => "Cones go on the road."
  :under_a_vehicle => "There's a vehicle in the way."
  :on_a_cone       => "There's a cone there already."
}

pub table scrub_refusal(refusal: ScrubRefusal) -> Str {
  :tools_down       => "The painters have put their tools down."
  :nothing_to_scrub => "There's nothing to scrub. That square has no stray paint."
  :out_of_water     => "There's no water left for another square."
}

pub fn account_of(undone: Undone) -> Text {
  match undone {
    :put_back => "Cone put back on the truck."
    :already_thrown => "A driver had already thrown that cone back."
    :moved_back => "Cone moved back."
    :set_out_again(count, 0) => "{count.with_noun("cone", "cones")} set out again."
    :set_out_again(count, blocked) =>
      "{count} of {count + blocked} cones set out again. Undo again once the traffic has passed."
    :blocked => "There's a vehicle in the way. Undo again once it has passed."
  }
}

pub fn work_left(current: Shift) -> Text {
  unpainted = current.plan.markings.size - current.painted_count()
  squares = current.crew.orders.count(order => order.job is :scrub(_))
  var parts = List<Text>()
  if unpainted > 0 {
    parts.push("{unpainted.with_noun("marking", "markings")} still to paint")
  }

  if squares > 0 {
    parts.push("{squares.with_noun("square", "squares")} still to scrub")
  }

  parts.join(" and ")
}
