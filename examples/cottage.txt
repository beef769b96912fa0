.....#..#
....###.#
...######
..#######
.#########
###########
.#########
.#..###..#
.#########
.###...###
.###...###
