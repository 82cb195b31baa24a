// Designs markers for a plant's pallets, and reads one as the robot might see it.

import markers { Dictionary, Sample }

fn report(dictionary: Dictionary, title: Str, sample: Sample) {
  Console.print("\n{title}\n{dictionary.grid.draw(sample.dark, sample.hidden)}")
  found = dictionary.identify(sample) catch refusal {
    Console.print("Refused: {refusal}")
    return
  }

  Console.print("Pallet {found.id}, turned {found.rotation.degrees} degrees, margin {found.margin}")
}

fn main() {
  var dictionary = Dictionary.new(side: 6, distance: 12)
  dictionary.grow_to(100)
  Console.print("Designed {dictionary.size()} markers at distance {dictionary.distance}")

  grid = dictionary.grid
  printed = dictionary.patterns()[42]
  report(dictionary, "As printed", Sample { dark: printed })

  worn = Sample {
    dark: grid.turn(printed, :clockwise) ^ grid.square(0, 1) ^ grid.square(2, 3),
    hidden: grid.squares_where((row, _) => row == 4),
  }

  report(dictionary, "Turned, with two squares scuffed and a row under wrap", worn)
  report(dictionary, "Reflected in a steel door", Sample { dark: grid.mirror(printed) })

  // A plant would save the side, the distance and the patterns, and grow from those.
  var larger = Dictionary.of(grid.side, dictionary.distance, dictionary.patterns())
  larger.grow_to(150)
  report(larger, "The same pallet, once there are {larger.size()} markers", worn)
}
