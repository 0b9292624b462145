expect grown_side(:exact, 8, 5, 100) == 8
expect grown_side(:exact, 8, 9, 100) == 9
expect grown_side(:doubling, 8, 8, 100) == 8
expect grown_side(:doubling, 8, 33, 100) == 64
expect grown_side(:doubling, 8, 65, 100) == 100
expect grown_side(:doubling, 50, 51, 101) == 100
expect grown_side(:doubling, 1, Int.max_value() - 1, Int.max_value()) == Int.max_value()
