import ./route { Route }
import ./samples { road }

test "a load that's just enough will last, and one that's a gram or a milliliter short won't" {
  (salt_g, brine_ml) = (each(1_399, 1_400), each(469, 470))
  status = Status.of(Truck.new(Route.new([road(10)]), salt_g, brine_ml))
  expect status.salt_will_last == (salt_g == 1_400)
  expect status.brine_will_last == (brine_ml == 470)
}
