// The sites and the text that several tests share.
import ./helpers { site_text }

// This is typed out apart from the one in floor_map.stet, so that a slip there shows.
pub const legend = """
  @  entrance   ^  stairs   *  route   R1 relay 1 (A1 if it's in room A)   !! blocked passage
  A  inspected room   A! room out of reach   ~  no signal, even with every relay in place
  """

// Room A is in range of the entrance, and room B is walled in.
pub const flat = """
  relays 1
  battery 30
  reserve 5
  material # 30 concrete
  room A Baño
  room B Bodega
  floor Planta baja
    @..#B
    ##A##
  end

  """

// The room has 1.4 dB to spare without a relay, so the margin takes one.
pub const hall = """
  relays 2
  battery 40
  reserve 5
  drop_cost 2
  inspect_cost 3
  cell_size 2.5
  weakest_signal -65
  margin 6
  room A Aula
  floor
    @.....A
  end

  """

// The first relay is buried, which leaves the others without a chain.
pub const broken_chain = """
  relays 1
  battery 40
  weakest_signal -54
  material # 25 concrete
  material % 0 rubble
  room A Aula
  blocked % 1,2,6
  dropped 1,2,6 1,1,11 1,1,23
  floor
    @..............A.........
    #####.###################
  end

  """

// The only way out that's left takes a new relay.
pub const fallen_behind = """
  relays 1
  battery 30
  reserve 10
  drop_cost 2
  weakest_signal -70
  material # 25 concrete
  material % 12 rubble
  room C Cocina
  blocked % 1,2,5  // it fell behind the robot
  dropped 1,2,8
  inspected C
  robot 1,4,8
  floor Planta baja
    #########
    @.......#
    #.#####.#
    #......C#
    #########
  end

  """

// A passage goes round a hole, with the robot at the far end of its top row. The short way out
// takes 8 moves, and has a link of -52.1 dBm unless a new relay is dropped. The long way takes 16,
// and the five relays that are down keep it to -49.6 dBm.
pub fn ring(settings: Str, top_row: Str = "@........") -> Text {
  site_text("{settings}, robot 1,1,9, dropped 1,4,1 1,5,3 1,5,6 1,5,8 1,3,9", [
    "{top_row} ._______. ._______. ._______. .........",
  ])
}

// No way out keeps this margin, even with the new relay.
pub fn ring_with_margin() -> Text {
  ring("relays 1, battery 60, reserve 4, drop_cost 2, weakest_signal -60, margin 12")
}
