// The day's challenges, from opening time to the last lamp.
import ./block { Block }
import ./hall { Hall, Shelf }
import ./vector { Vector }

pub table Challenge | title: Str         | time: Str | light: Literal {
  poetry            | "First flight"     | "8 am"    | "morning"
  atlases           | "A warm welcome"   | "10 am"   | "morning"
  periodicals       | "Mind the door"    | "Noon"    | "noon"
  astronomy         | "Under the banner" | "2 pm"    | "noon"
  fables            | "Over the stacks"  | "5 pm"    | "evening"
  returns           | "Overdue"          | "7 pm"    | "evening"
  rare_books        | "The top shelf"    | "11 pm"   | "night"
}

pub table briefing(challenge: Challenge) -> Str {
  :poetry      => "One radiator, one wide shelf, and nobody watching."
  :atlases     => "The shelf is higher than your hand. A slow plane lingers longest in the warm air."
  :periodicals => "The garden door blows straight at you. It lifts a plane, and holds it back."
  :astronomy   => "Duck under the banner, and let the draft beyond it do the climbing."
  :fables      => "Clear the tall case, then come down in a hurry. For once, a stall may help."
  :returns     => "The shelf is behind you. Bend the tail up, throw steep and hard, and go over the top."
  :rare_books  => "Nothing you can throw gets up there alone. Use all the air in the hall."
}

// The shelf to land on is the first in the list.
pub fn Challenge.hall(self) -> Hall {
  match self {
    :poetry => Hall {
      hand: Vector { x: 1.3, y: 3.6 },
      shelves: [shelf("Poetry", 9.2, 12.4, 1.9)],
      vents: [:radiator(5.5)],
    }
    :atlases => Hall {
      hand: Vector { x: 1.3, y: 2.8 },
      shelves: [shelf("Atlases", 9.4, 12.2, 3.1)],
      vents: [:radiator(4.0), :radiator(7.0)],
    }
    :periodicals => Hall {
      hand: Vector { x: 1.3, y: 4.0 },
      shelves: [shelf("Periodicals", 11.0, 13.5, 2.3)],
      vents: [:door(9.6, 155.0)],
    }
    :astronomy => Hall {
      hand: Vector { x: 1.3, y: 3.4 },
      shelves: [shelf("Astronomy", 11.4, 13.7, 2.7)],
      banners: [Block { left: 4.6, right: 5.6, bottom: 2.9, top: 7.0 }],
      vents: [:door(6.6, 40.0), :radiator(9.8)],
    }
    :fables => Hall {
      hand: Vector { x: 1.3, y: 4.4 },
      shelves: [shelf("Fables", 8.8, 11.4, 1.5), shelf("Law", 5.9, 7.3, 3.5)],
      vents: [:radiator(4.0), :radiator(12.8)],
    }
    :returns => Hall {
      hand: Vector { x: 7.0, y: 2.8 },
      shelves: [shelf("Returns", 4.0, 6.2, 2.7)],
      vents: [:door(9.6, 135.0)],
    }
    :rare_books => Hall {
      hand: Vector { x: 1.3, y: 2.6 },
      shelves: [shelf("Rare Books", 11.6, 13.7, 5.0)],
      vents: [:door(3.0, 45.0), :radiator(5.8), :radiator(8.0), :radiator(10.2)],
    }
  }
}

// The shelf that the page names.
pub fn Challenge.target(self) -> Shelf {
  claim @hall().shelves.size > 0 and identical(result, @hall().shelves[0])

  // No other shelf in the hall could be taken for it.
  claim every index, other in @hall().shelves { index == 0 or other.name != result.name }

  @hall().shelves[0]
}

pub fn Challenge.next(self) -> Challenge? { Challenge.all.get(Int(self) + 1) }

fn shelf(name: Str, left: F64, right: F64, top: F64) -> Shelf {
  Shelf { name, block: Block { left, right, top } }
}
