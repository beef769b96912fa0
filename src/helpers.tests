// Helpers that the tests share.
import random
import ./drawing { Drawing }
import ./grid { Cell }
import ./plan { Plan }
import ./show { Act, Settings, Show }

// The name and the contents of each file in examples/.
pub const examples = embed "../examples/"

pub fn cell(x: Int, y: Int) -> Cell { Cell { x, y } }

// The squares that have a # in a picture whose rows are separated by slashes.
pub fn squares(picture: Str) -> Set<Cell> {
  var cells = Set<Cell>()
  for y, row in picture.split('/').list() {
    for x, byte in row.bytes {
      if byte == '#' { cells.add(Cell { x, y }) }
    }
  }

  cells
}

// A shape that's grown at random from one square. A thin one is a maze of branches and holes.
pub fn random_shape(edit rng: random.Rng, size: Int, is_thin: Bool) -> Set<Cell> {
  var cells = Set.of([cell(rng.below(6), rng.below(6))])
  while cells.size < size {
    next = cells.key_at(rng.below(cells.size)).neighbors()[rng.below(4)]
    is_crowded = next.neighbors().count(other => cells.has(other)) > 1
    if not (is_thin and is_crowded) or rng.below(40) == 0 { cells.add(next) }
  }

  cells
}

pub fn example_text(name: Str) -> Text {
  file = examples.first_where(it => it.0 == name) else panic("there's no examples/{name}")
  file.1.utf8_lossy()
}

pub fn example_shape(name: Str) -> Set<Cell> { squares(example_text(name).replace("\n", "/")) }

// A chain of 38 modules with each end shut in a hole, so that nothing on the outside is free.
pub fn double_spiral() -> Set<Cell> { example_shape("spiral.txt") }

// Names the shapes 0.txt, 1.txt and so on.
pub fn drawings(shapes: [Set<Cell>]) -> List<Drawing> {
  List.filled_by(shapes.size, i => Drawing { name: "{i}.txt", cells: shapes[i] })
}

// Plans a show from the first shape through the others.
pub fn show_through(shapes: [Set<Cell>], settings: Settings = Settings {}) -> Show {
  drawn = drawings(shapes)
  show.make(drawn[0], drawn[1..], settings)
}

// A show of these plans, from 0.txt to 1.txt and so on, with `unplayed` more acts that it never
// gets to.
pub fn show_of(plans: [Plan], unplayed: Int = 0) -> Show {
  acts = List.filled_by(plans.size, i => Act { from: "{i}.txt", to: "{i + 1}.txt", plan: plans[i] })
  Show(acts, acts.size + unplayed)
}
