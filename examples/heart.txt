

.###...###
#####.#####
###########
###########
###########
.#########
..#######
...#####
....###
.....#
