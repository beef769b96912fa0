// Draws a show as an animated SVG, by putting together the parts that the modules in svg/ draw.
//
// Each element's plain attributes show the end of the film, so a viewer that can't animate still
// shows how it turned out.
//
// A film may be pasted into a page, where styles and ids are shared. So it has no style sheet, and
// takes all of its ids from svg/symbols.stet.
//
// This builds Text because Html doesn't allow data in an animation's values. Only numbers and this
// program's own words go in, so nothing needs escaping.
import ./report
import ./show { Show }
import ./svg/captions
import ./svg/clock { FilmClock }
import ./svg/layout { footer_height, header_height, page_width }
import ./svg/legend
import ./svg/stage { Stage }
import ./svg/symbols
import ./svg/targets
import ./svg/tracks
import ./timeline { Scene }

// The animation of a complete show repeats. That of a stuck show stops where it got stuck.
pub fn render(played: Show, seconds: F64?) -> Text {
  scenes = timeline.scenes(played)
  clock = FilmClock(scenes, seconds, repeats: played.is_complete())
  stage = Stage(played, scenes)
  height = (F64(header_height + footer_height) + stage.height()).ceil()
  """
    <svg xmlns='http://www.w3.org/2000/svg' viewBox='0 0 {page_width} {height}' font-family='sans-serif'>
    <title>{report.headline(played)}</title>
    {symbols.definitions}
    <rect width='{page_width}' height='{height}' fill='#111827'/>
    {stage.frame(layers(played, clock, scenes))}
    <g transform='translate({page_width / 2} {header_height / 2})'>
    {captions.draw(played, clock, scenes)}
    </g>
    <g transform='translate({page_width / 2} {height - F64(footer_height / 2)})'>
    {legend.draw(played)}
    </g>
    </svg>

    """
}

// All that's on the stage, from back to front.
fn layers(played: Show, clock: FilmClock, scenes: [Scene]) -> Text {
  var parts = List<Text>()
  for act, scene in scenes {
    parts.push(targets.outline(clock, act, played.acts[act].plan.target))
    parts.append(scene.legs.map(leg => tracks.trail(clock, act, leg)))
  }

  parts.append(tracks.modules(played, clock, scenes))
  if not played.is_complete() { parts.push(targets.crosses(clock, played.ending())) }
  parts.join("\n")
}
