###########
#.........#
#.........#
#.........#
#.........#
#.........#
#.........#
#.........#
#.........#
###########
