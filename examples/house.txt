

..........#
.........####
........#####
.......#######
........#####
........#.#.#
........#####
........##.##
........##.##
