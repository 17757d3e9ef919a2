import ./roads { Arm }

pub table WorkOrder | title: Str       | minutes: Int | vehicles_a_minute: Int | summary: Str {
  sunday            | "Sunday morning" | 4            | 70                     | "One arm, easy traffic"
  lunch             | "Lunch hour"     | 5            | 85                     | "The whole avenue, steady traffic"
  rush              | "Rush hour"      | 7            | 100                    | "All four arms, and everybody's late"
}

// The arms that have new asphalt, and need all their markings.
pub fn WorkOrder.repaved(self) -> List<Arm> {
  match self {
    :sunday => [Arm.west]
    :lunch => [Arm.west, Arm.east]
    :rush => [Arm.west, Arm.east, Arm.north, Arm.south]
  }
}
