#####
#...#
#.#.#
#.#.#
###.#
...##
..##
..#.###
..#.#.#
..#.#.#
..#...#
..#####
