..............#
..........##.##...#...#..#
.......####.#.#####..##..##
........#.#####....##.##.#.##
............###.#.##.##.####
.........##...####.#..####..#.#
.......#..#.###.#.#####.###.###
......##.##.#.##..#.#..#.####..#.##.#
.......######.#....#####.#...#.##.###
......###.#.###....##.####.########.#####
...#######.#.####.#####.####.##.#.#
......#.#########.###.##.#.##...#.###
.......#.#....#.############.###
.......########..#.#######.###.#
......##.#.##.######.#####.#
.......#...#.##..#.#####.##.##.##..#
........###...#.############.#.#.#####
.......#.#....#########.##########.#
......##.###.###..#.#######.##...##
.....#.#.#..##.##.#.#.#######...##
.....##########.#######..##..#
......#..#.###########.########
.......####.####.#.#####.#.##.###
.........#.###.#..###########.#.##
..........####.###.######.##..##.#
...........#...#.#..#.#..##..#
............######..###########
.............#.#..#######.#..#
..............###.##.#.#.....##
..............#..######......#
..............#...##.##
...................##
