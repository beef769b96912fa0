................#
.............#######
............##.###.##
.............#######
.............##...##
.............#######
...............###
...........###########
...........#..#####..#
...........#..#####..#
...........#..#####..#
..............#...#
.............##...##
