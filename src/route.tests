import ./samples { road }

expect road(1, 730, 20).need_g() == 146
expect road(1, 730, 15).need_g() == 110
expect road(1, 1, 1).need_g() == 1

test "each meter belongs to one stretch" {
  route = Route.new([road(3), road(1), road(2)])
  expect route.length_m == 6
  expect List.filled_by(6, at => route.index_at(at)) == [0, 0, 0, 1, 2, 2]
}

test "a route has to be within the limits" {
  expect Route.new([]) fails :empty
  expect Route.new([road(999_999), road(1)]).length_m == 1_000_000
  expect Route.new([road(999_999), road(2)]) fails :too_long
  expect Route.new(List.filled(10_000, road(1))).length_m == 10_000
  expect Route.new(List.filled(10_001, road(1))) fails :too_many_stretches
}
