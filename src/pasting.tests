// A film that's pasted into a page shares that page's styles and ids with everything else there.
import random
import ./helpers { random_shape, show_of, show_through }
import ./plan { Plan }
import ./show
import ./svg
import ./viewer { Element }

// These only draw, inside the film. Others reach further. A `style` applies to the whole page, and
// a `pattern` may be found in another film, which paints nothing if that one is hidden.
const elements: List<Text> = [
  "svg", "title", "defs", "g", "use", "rect", "circle", "path", "polyline", "text",
]

// None of these can undo the hiding of a slide, as `visibility` or `style` can.
const attributes = """
  xmlns viewBox id href display transform x y width height r rx d points opacity fill fill-opacity
  stroke stroke-width stroke-opacity stroke-linecap stroke-linejoin stroke-dasharray
  font-family font-size text-anchor dominant-baseline
  """

data Recipe { seed: u32, size: CastSize, loops: Bool, is_stuck: Bool, distance: u8 }
type CastSize = Int where 1 <= it <= 8

// Every element of a film of one act or several, complete or stuck, on a small stage or a wide one.
fn film_parts(recipe: Recipe) -> List<Element> {
  var rng = random.new(recipe.seed)
  start = random_shape(edit rng, recipe.size, is_thin: false)
  target = random_shape(edit rng, recipe.size, is_thin: true)
  played = if recipe.is_stuck {
    far = Set.of(target.map(cell => cell.shifted(4 * Int(recipe.distance), 0)))
    show_of([Plan(start, far)])
  } else {
    show_through([start, target], show.Settings { loops: recipe.loops })
  }

  viewer.read(svg.render(played, none)).parts()
}

test "no part of a film can show through a hidden slide, or restyle the page" (recipe: Recipe) {
  for part in film_parts(recipe) {
    expect elements.has(part.name)
    for name in part.attributes.keys() + part.animations.map(it => it.attribute) {
      expect attributes.words().has(name)
    }
  }
}

test "an id is never the page's, and means the same in every film" (first: Recipe, second: Recipe) {
  var meanings = Map<Text, Element>()
  for part in film_parts(first) + film_parts(second) {
    if part.get("id") is some(id) {
      expect id.starts_with("blockbot-") and meanings.get_or_insert(id, part) == part
    }
  }
}

test "a film draws only what it defines itself" (recipe: Recipe) {
  parts = film_parts(recipe)
  definitions = parts.filter(part => part.name == "defs").flat_map(part => part.children)
  for part in parts {
    if part.get("href") is some(reference) {
      named = parts.filter(it => it.get("id") is some(id) and reference == "#{id}")
      expect named.size == 1 and definitions.has(named[0])
    }

    expect not part.attributes.any((_, value) => value.contains("url("))
  }
}
