// Plays an SVG as a browser would, so that tests can ask what the audience sees at any moment. It
// shares no code with what draws a film, and knows only the parts of SVG that a film uses.

pub data Point { x: F64, y: F64 }

// A transform that only scales and shifts.
pub data Placement { x: F64 = 0.0, y: F64 = 0.0, scale: F64 = 1.0 }

pub fn Placement.apply(self, point: Point) -> Point {
  Point { x: @x + @scale * point.x, y: @y + @scale * point.y }
}

pub data Animation {
  attribute: Text,
  values: List<Text>,
  times: List<F64>,  // as fractions of the whole
  seconds: F64,
  repeats: Bool,
}

pub data Element {
  name: Text,
  attributes: Map<Text, Text>,
  words: Text = "",
  animations: List<Animation> = [],
  children: List<Element> = [],
}

// Returns the outermost element. It panics at anything that isn't well formed.
pub fn read(picture: Str) -> Element {
  var open: List<Element> = [Element { name: "", attributes: Map() }]
  for piece in picture.split('<').list()[1..] {
    (tag, some(words)) = piece.cut('>') else panic("a tag doesn't end: {piece}")
    if tag.strip_prefix("/") is some(name) {
      expect open[open.size - 1].name == name
    } else {
      open.push(Element { ..read_tag(tag.trim_suffix("/")), words })
      if not tag.ends_with("/") { continue }
    }

    closed = open.pop() else panic("too many tags are closed")
    edit parent = open[open.size - 1]
    if closed.name.starts_with("animate") {
      parent.animations.push(read_animation(closed))
    } else {
      parent.children.push(closed)
    }
  }

  expect picture.starts_with("<") and open.size == 1 and open[0].children.size == 1
  open[0].children[0]
}

fn read_tag(tag: Str) -> Element {
  (name, rest) = tag.cut(' ')
  parts = (rest else "").split('\'').list()
  expect parts.size % 2 == 1 and parts[parts.size - 1].is_blank()
  var attributes = Map<Text, Text>()
  for i in 0..parts.size / 2 {
    key = parts[2 * i].trim().strip_suffix("=") else panic("an attribute has no name: {tag}")
    expect not attributes.has(key)
    attributes[key] = parts[2 * i + 1]
  }

  Element { name, attributes }
}

// A browser ignores an animation that breaks any of these rules.
fn read_animation(tag: Element) -> Animation {
  attribute = tag.attributes["attributeName"]
  values = tag.attributes["values"].split(';').map(value => Text(value))
  times = tag.attributes["keyTimes"].split(';').map(time => key_time(time))
  expect times.size == values.size and times[0] == 0.0
  expect (times + [1.0]).is_sorted()
  if attribute == "transform" {
    expect tag.name == "animateTransform" and tag.attributes["type"] == "translate"
    expect times.last() == 1.0
  } else {
    expect tag.name == "animate" and tag.attributes["calcMode"] == "discrete"
  }

  expect tag.attributes.size == 6  // Any other, such as `begin`, could change what's shown.
  repeats = tag.attributes["repeatCount"] == "indefinite"
  expect repeats or tag.attributes["repeatCount"] == "1"
  seconds = tag.attributes["dur"].strip_suffix("s") else panic("a duration isn't in seconds")
  Animation { attribute, values, times, seconds: number(seconds), repeats }
}

fn number(text: Str) -> F64 { text.to_float() else panic("not a number: {text}") }

// A browser keeps a key time in 32 bits, however many digits it's written with.
fn key_time(text: Str) -> F64 { F64(text.to_f32() else panic("not a time: {text}")) }

pub fn read_point(text: Str) -> Point {
  (x, some(y)) = text.cut(if text.has(',') { ',' } else { ' ' }) else panic("not a point: {text}")
  Point { x: number(x), y: number(y) }
}

// Returns none once the animation is over, when the element's plain attribute applies again.
fn Animation.value_at(self, seconds: F64) -> Text? {
  rounds = seconds / @seconds
  if rounds >= 1.0 and not @repeats { return none }
  time = rounds - rounds.floor()
  key = @times.partition_point(it => it <= time) - 1
  if @attribute != "transform" { return @values[key] }
  (from, to) = (read_point(@values[key]), read_point(@values[key + 1]))
  part = (time - @times[key]) / (@times[key + 1] - @times[key])
  "translate({from.x + (to.x - from.x) * part},{from.y + (to.y - from.y) * part})"
}

// An attribute's value at a moment. With no moment, it's what a viewer that can't animate uses.
pub fn Element.get(self, attribute: Str, moment: F64? = none) -> Text? {
  if moment is some(seconds)
      and @animations.last_where(it => it.attribute == attribute) is some(it) {
    if it.value_at(seconds) is some(value) { return value }
  }

  Text(try @attributes.get(attribute))
}

pub fn Element.number(self, attribute: Str) -> F64 { number(@get(attribute) else "0") }

// From the element's own units to those of its parent.
pub fn Element.placement(self, moment: F64? = none) -> Placement {
  var placement = Placement {}
  transform = @get("transform", moment) else return placement
  for step in transform.trim_suffix(")").split(')') {
    match step.trim().cut('(') {
      ("scale", some(factor)) => placement.scale *= number(factor)
      ("translate", some(shift)) => {
        origin = placement.apply(read_point(shift))
        placement = Placement { ..placement, x: origin.x, y: origin.y }
      }
      else => panic("an unknown transform: {step}")
    }
  }

  placement
}

// Where a `use` or a `text` is, in its parent's units.
pub fn Element.position(self, moment: F64? = none) -> Point {
  @placement(moment).apply(Point { x: @number("x"), y: @number("y") })
}

// The element and everything in it, whether or not it's showing.
pub fn Element.parts(self) -> List<Element> { [self] + @children.flat_map(child => child.parts()) }

// Visits the visible things in a group, from back to front.
pub fn Element.each_shown(self, moment: F64?, visit: fn(Element)) {
  for child in @children {
    if child.name == "defs" or child.get("display", moment) == "none" { continue }
    if child.name != "g" {
      visit(child)
    } else {
      expect not child.attributes.has("transform")
      child.each_shown(moment, visit)
    }
  }
}

const sample = "<g><use transform='translate(9,9)'><animateTransform attributeName='transform' "
  + "type='translate' values='0,0;4,0;4,2' keyTimes='0;0.5;1' dur='4s' repeatCount='1'/></use>"
  + "<g><animate attributeName='display' calcMode='discrete' values='none;inline' "
  + "keyTimes='0;0.5' dur='4s' repeatCount='indefinite'/><text x='1'>hello</text></g></g>"

fn sample_at(moment: F64?) -> List<Text> {
  var seen = List<Text>()
  read(sample).each_shown(moment, it => {
    seen.push("{it.name} {it.position(moment).x},{it.position(moment).y}")
  })

  seen
}

test "the viewer glides, switches, repeats and ends" {
  expect sample_at(0.5) == ["use 1,0"]
  expect sample_at(3.0) == ["use 4,1", "text 1,0"]
  expect sample_at(5.0) == ["use 9,9"]
  expect sample_at(none) == ["use 9,9", "text 1,0"]
}
