import ./bench { move_table, touch, zeroed_mill }

type Millimeters = Int where -20 <= it <= 20
type Deed = find_edge(Axis, Preset) | set_again(Axis, Millimeters, Preset) | tap_vise
type Deeds = List<Deed> where it.size <= 6

test "a student is told to find the edges just when one hasn't been found since the last tap" (
  deeds: Deeds,
) {
  var mill = zeroed_mill(0, :minus_radius)
  var found = Set.of(Axis.all)
  for deed in deeds {
    match deed {
      :find_edge(axis, preset) => {
        touch(edit mill, axis)
        mill.apply(:set_dial(axis, preset))
        found.add(axis)
      }
      :set_again(axis, place, preset) => {
        mill.apply(:raise)
        move_table(edit mill, axis, place * mm)
        mill.apply(:set_dial(axis, preset))
      }
      :tap_vise => {
        mill.apply(:fit(:gauge))
        mill.apply(:tap(:light_back))
        found.clear()
      }
    }

    mill.apply(:fit(:drill))
    expect (next_step(mill) == :needs_edges) == (found.size < 2)
  }
}
