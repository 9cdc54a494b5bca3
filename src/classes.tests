fn class(name: Name, max_edge: WholeMillimetres?) -> SizeClass {
  SizeClass { name, max_edge, max_warp: 10 }
}

test "a class includes its own max_edge" {
  classes = Classes([class("S", 1500), class("M", 1501), class("L", none)])
  lengths: List<WholeMillimetres> = [0, 1500, 1501, 1502, Int.max_value()]
  expect lengths.map(length => classes.position_for(length)) == [0, 0, 1, 2, 2]
}

test "one class can take every length" (length: WholeMillimetres) {
  expect Classes([class("any", none)]).position_for(length) == 0
}

test "classes that would leave a length out are refused" {
  expect Classes([]) fails Problem.empty
  expect Classes([class("S", 1500), class("M", 2500)]) fails Problem.last_is_bounded("M")
}

test "classes that would share a length are refused" {
  first = class("S", each(some(1500), some(1501), none))
  expect Classes([first, class("M", 1500), class("L", none)]) fails Problem.out_of_order("M")
  expect Classes([class("S", none), class("L", none)]) fails Problem.out_of_order("L")
}

test "a name can be used only once" {
  expect Classes([class("S", 1), class("M", 2), class("S", none)]) fails Problem.repeated_name("S")
}
