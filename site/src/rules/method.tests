import ./bench { move_table, touch, zeroed_mill }

type Millimeters = Int where -20 <= it <= 20
type Deed = find_edge(Axis, Preset) | set_again(Axis, Millimeters, Preset) | tap_vise
type Deeds = List<Deed> where it.size <= 6

test "a student is told to find the edges just when one hasn't been found since the last tap" (
  deeds: Deeds,
) {
  var mill = zeroed_mill(0, :minus_radius)
  var found = Set.of(Axis.all), taps = 0
  for deed in deeds {
    match deed {
      :find_edge(axis, preset) => {
        touch(edit mill, axis)
        mill.apply(:set_dial(axis, preset))
        found.add(axis)
      }
      :set_again(axis, place, preset) => {
        mill.apply(:raise)
        move_table(edit mill, axis, place * mm)
        mill.apply(:set_dial(axis, preset))
      }
      :tap_vise => {
        mill.apply(:fit(:gauge))
        mill.apply(:tap(:light_back))
        found.clear()
        taps += 1
      }
    }

    mill.apply(:fit(:drill))
    step = step_with_fitted_tool(mill)
    expect (step == :needs_edges) == (found.size < 2)

    // A second tap leaves the vise out by 0.040 in 100, and squaring it comes first.
    expect next_step(mill) == if taps < 2 { step } else { :needs_squaring }
  }
}
