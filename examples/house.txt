relays 2                  // how many the robot carries
battery 60
material # 25 concrete    // its symbol, the dB lost in each cell of it, and a name
material % 12 rubble
room C Cocina             // its symbol and its name
room B Bodega
blocked % 1,2,5           // what blocks it, and one or more of floor,row,column

floor Planta baja
  #########
  @......B#
  #.#######
  #......C#
  #########
end
