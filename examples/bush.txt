..............#
.............###....##
...............##...####
............#..###.##
...........##..#####..####
..#.........#.##.##.##.#
####.##...#.##.#####.####.#
.#.#.#.##.############..###
..######.####.#..#..#####
...#..#####.####.######..#
..##.##.#..##..############
....#.#.########..##..#..#.#
..######.#.#.##.##.#.####..#
...####.#######..###.#..####..##
....####.#.#########.#.#..#...#
.....#.#.################..#..#
...#######.###..#..#..#########
....####.#.##########.#.##.##.##
.......##.##.##.#.######.###..#
.....##############.##.###.##
........######..#.#.###.#.##
......#..##.###.#.########
..#...####.####.##.###.#
..#.#...#.#.#####.##..#.#
..####.#.##.####.########
...#.#####.####.#.######
....#..#####..####.#.#.#
..#########.###.#.###.###
...#.#.#.###..#.##.#..#
.....###..#.#####.#
.....##.####.#.#####
......#.###.#...#..###
......#..####...#
......#.#.#..#.##
.....#..#######
...######..#..#
........#
........#
