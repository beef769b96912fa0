// Finds the parts of a film, as the viewer parses it. They have no names in the SVG, so this is the
// one place that knows the order they come in.
import ./viewer { Element }

pub data Film { page: Element, stage: Element, header: Element, legend: Element }

pub fn Film.new(picture: Str) -> Film {
  page = viewer.read(picture)
  [stage, header, legend] = page.children.filter(it => it.name == "g")[..] else {
    panic("there should be a stage, a header and a legend")
  }

  Film { page, stage, header, legend }
}

pub fn Film.title(self) -> Text {
  [title] = @page.children.filter(it => it.name == "title")[..] else panic("there isn't one title")
  title.words
}

// The rectangle that the whole stage lies on.
pub fn Film.floor(self) -> read Element { @stage.children[0] }

// The things on the stage that draw this id, whether or not they're showing.
pub fn Film.on_stage(self, id: Str) -> List<Element> {
  @stage.parts().filter(it => it.get("href") == "#{id}")
}

pub fn Film.modules(self) -> List<Element> { @on_stage("blockbot-module") }

// The header's words at a moment.
pub fn Film.caption_at(self, moment: F64) -> Text {
  var words = ""
  @header.each_shown(moment, caption => words.add(caption.words))
  words
}

pub fn Film.animations(self) -> List<viewer.Animation> {
  found = @page.parts().flat_map(part => part.animations)
  expect not found.is_empty()
  found
}

// How long it plays, which is the same for each of its animations.
pub fn Film.seconds(self) -> F64 {
  animations = @animations()
  expect animations.all(it => it.seconds == animations[0].seconds)
  animations[0].seconds
}
