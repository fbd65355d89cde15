// A two-story school after an earthquake.

relays 4
battery 260        // in any whole unit, such as mAh
reserve 30
drop_cost 2
inspect_cost 5

weakest_signal -85 // dBm
floor_loss 25      // dB

material # 20 reinforced concrete
material = 8 brick
material - 3 drywall
material % 12 rubble

room D Dirección
room A Aula 1
room C Comedor
room B Bodega
room L Laboratorio
room M Sala de música
room T Taller

blocked % 1,6,12 1,7,12  // the corridor's ceiling fell
blocked % 1,8,26

floor Planta baja
  #############################
  #.....=.......=.......#.....#
  #..D..=...A...........#..^..#
  #.....=.......=.......#.....#
  #==.=====.========.====#.####
  @...........................#
  #...........................#
  #====.=========.#########.###
  #.........-.........#.......#
  #....C....-.........#...B...#
  #############################
end

floor Primer piso
  #############################
  #.......#.......=.....#.....#
  #...L...#...M...=.....#..^..#
  #.......#.......=.....#.....#
  ######.####.#######.####.####
  #...........................#
  #...........................#
  #=========.===========.=====#
  #.............-.............#
  #.....T.......-.............#
  #############################
end
