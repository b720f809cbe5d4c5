// What a plane can hit, drawn at the very size that the flight gives it, and the thrower's ladder.
import random
import ../rules/block { Block }
import ../rules/hall { Shelf }
import ../rules/launch { three_star_reach, two_star_reach }
import ../rules/vector { Vector }
import ./drawing { hall_y, in_hall, moved_to }
import ./lettering

const book_colors = 6
const frame = 9

// Rows of books, as one path for each color. A bookcase of a given size always gets the same ones.
fn books(width: Int, height: Int, rows: Int) -> List<Text> {
  var paths = List.filled(book_colors, Text()), rng = random.new(u64(width * height))
  for row in 1..=rows {
    base = row * height / rows
    var x = 2
    while x < width - 14 {
      (thickness, tall) = (6 + rng.below(7), height / rows - 9 - rng.below(12))
      is_on_loan = rng.below(12) == 0
      if not is_on_loan {
        paths[rng.below(book_colors)].add("M {x} {base - 5} v {-tall} h {thickness} v {tall} Z ")
      }

      x += thickness + 1
    }
  }

  paths
}

pub view Bookcase(shelf: Shelf, is_target: Bool) {
  width = ((shelf.block.right - shelf.block.left) * 100.0).round().to_int_clamped(0, 1400)
  height = (shelf.block.top * 100.0).round().to_int_clamped(0, 700)
  board = 44 + lettering.extra_depth
  (inner_width, inner_height) = (width - 2 * frame, height - board - 6)
  rows = max(inner_height / 45, 1)

  // A letter is a little over half as wide as its size. A name that's too wide is squeezed.
  is_name_too_wide = shelf.name.size * lettering.size * 55 / 100 > inner_width

  <g
    class="bookcase"
    class.target={is_target}
    transform={moved_to(in_hall(Vector { x: shelf.block.left, y: shelf.block.top }))}
  >
    <rect class="case" width={width} height={height}/>
    <g transform="translate({frame} {board})">
      <rect class="inside" width={inner_width} height={inner_height}/>
      for color, path in books(inner_width, inner_height, rows) key color {
        <path class="books color-{color}" d={path}/>
      }
      for row in 1..=rows {
        <rect class="board" y={row * inner_height / rows - 5} width={inner_width} height="5"/>
      }
    </g>
    <rect class="top" width={width} height="8"/>
    <text
      class="name"
      x={width / 2}
      y={board - 10 - lettering.extra_depth / 5}
      textLength={if is_name_too_wide { some(inner_width) } else { none }}
      lengthAdjust="spacingAndGlyphs"
    >
      {shelf.name}
    </text>
    if is_target {
      <g transform="translate({F64(width) / 2.0})">
        <rect class="near" x={-two_star_reach} width={2 * two_star_reach} height="8"/>
        <rect class="ribbon" x={-three_star_reach} width={2 * three_star_reach} height="8"/>
        <path class="ribbon pointer" d="M -9 -52 h 18 v 24 l -9 11 l -9 -11 Z"/>
      </g>
    }
  </g>
}

pub view Banner(block: Block) {
  (width, height) = ((block.right - block.left) * 100.0, (block.top - block.bottom) * 100.0)

  <g class="banner" transform={moved_to(in_hall(Vector { x: block.left, y: block.top }))}>
    <rect class="cloth" width={width} height={height}/>
    <rect class="hem" x="9" y="12" width={width - 18.0} height={height - 34.0}/>
    <rect class="fringe" y={height - 10.0} width={width} height="10"/>
    <text transform="translate({width / 2.0 - 12.0} {height / 2.0}) rotate(90)">"SILENCE"</text>
  </g>
}

// Someone on a library ladder, which stands behind the flight and so is never hit.
pub view Thrower(hand: Vector) {
  // The figure stands back from its hand, to leave room for the plane.
  origin = in_hall(hand) + Vector { x: -20.0, y: 16.0 }
  drop = hall_y(0.0) - origin.y

  <g transform={moved_to(origin)}>
    <path class="ladder" d="M -78 140 L -104 {drop} M -22 140 L 4 {drop} M -86 140 H -14"/>
    for rung in 1..=((drop - 160.0) / 36.0).to_int_clamped(0, 20) {
      spread = 26.0 * F64(rung * 36) / (drop - 140.0)
      <path class="ladder rung" d="M {-78.0 - spread} {140 + rung * 36} H {spread - 22.0}"/>
    }
    <path class="trousers" d="M -54 80 L -62 131 M -46 80 L -38 105 L -38 131"/>
    <path class="shoes" d="M -64 134 h 10 M -40 134 h 10"/>
    <path class="sleeve" d="M -44 40 L -10 28 L 15 -2 M -56 40 L -70 58 L -62 74"/>
    <rect class="sweater" x="-65" y="30" width="29" height="54" rx="11"/>
    <circle class="skin" cx="18" cy="-8" r="5.5"/>
    <circle class="skin" cx="-49" cy="14" r="13"/>
    <path class="hair" d="M -37 8 A 14 14 0 1 0 -59 25 Q -52 18 -52 9 Z"/>
    <circle class="hair" cx="-64" cy="2" r="7"/>
  </g>
}
