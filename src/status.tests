import ./samples { road, truck_on }

test "a load that's just enough will last, and one that's a gram or a milliliter short won't" {
  (salt_g, brine_ml) = (each(1_399, 1_400), each(469, 470))
  status = Status.of(truck_on([road(10)], salt_g, brine_ml))
  expect status.salt_will_last == (salt_g == 1_400)
  expect status.brine_will_last == (brine_ml == 470)
}

test "the answer holds to the end of the route, where the last gram or milliliter is used" {
  (salt_g, brine_ml) = (each(1_399, 1_400), each(469, 470))
  var truck = truck_on([road(10)], salt_g, brine_ml)
  truck.drive(9, each(1..=10))
  status = Status.of(truck)
  expect status.salt_will_last == (salt_g == 1_400)
  expect status.brine_will_last == (brine_ml == 470)
}

test "salt that was too little for one stretch hasn't lasted, though it would do for the next" {
  var truck = truck_on([road(1), road(10, 100, 1)], 139, 100)
  truck.drive(36, 1)
  expect Status.of(truck)
    is Status { salt_left_g: 129, salt_needed_g: 10, salt_will_last: false, .. }
}

test "having run short is forgotten only for what a refill adds, and can happen again" {
  var truck = truck_on([road(2)], 139, 0)
  truck.drive(9, 1)
  truck.stop()
  truck.refill(139, 1)
  truck.drive(9, 1)
  truck.stop()

  (salt_g, brine_ml) = (each(0, 1), each(0, 1))
  truck.refill(salt_g, brine_ml)
  status = Status.of(truck)
  expect (status.salt_will_last, status.brine_will_last) == (salt_g > 0, brine_ml > 0)
}

test "going back doesn't forget that the load ran short" {
  var truck = truck_on([road(1), road(10, 100, 1)], 139, 100)
  truck.drive(36, 5)
  truck.go_back(1)
  status = Status.of(truck)
  expect status.salt_left_g >= status.salt_needed_g and not status.salt_will_last
}
