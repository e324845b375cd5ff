// Mill Lane: a three-storey block in its yard. Floors are listed from the lowest up.
// . can be walked on, # is a wall, G is the gate, and a space is open air.
floor Ground
#######################
#.....................#
#..#########.######...#
#..#.....#........#...#
#..#.....#........#...#
#..#..................#
#..####.###.#######...#
#........#........#...#
#..#.....#........#...#
#..#########.######...#
#.....................#
#...............####..#
#####G#################

floor Level 1


   ################
   #.....#........#
   #.....#..........
   #..............#
   ####.###.#######
   #.....#........#
   #..............#
   ################

floor Level 2


   ################
   #..............#
   #..#####.####....
   #..#........#..#
   #..#........#..#
   #..########.#..#
   #..............#
   ################
