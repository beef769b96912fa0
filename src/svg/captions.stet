// The words above the stage, which count the acts and their trips, and then say how the show turned
// out.
import ../report
import ../show { Show }
import ../timeline { Scene }
import ./clock { Cue, FilmClock }
import ./colors { Status, text_color }

// Every caption, centered on the origin. One shows at a time.
pub fn draw(played: Show, clock: FilmClock, scenes: [Scene]) -> Text {
  opening = caption(scenes[0].homes.size.with_noun("module", "modules"), text_color)
  var parts: List<Text> = [clock.display(opening, until: Cue { act: 0 })]
  for act, scene in scenes {
    heading = "Act {act + 1} of {played.length}"
    trip = if played.length == 1 { "Trip" } else { "{heading}, trip" }
    for i, leg in scene.legs {
      words = caption("{trip} {i + 1} of {scene.legs.size}", text_color)
      until = scene.legs.get(i + 1).map(next => next.first().tick) else scene.ticks()
      parts.push(
        clock.display(words, Cue { act, tick: leg.first().tick }, Cue { act, tick: until })
      )
    }

    if act < clock.last_act() {
      words = caption("{heading} done", text_color)
      parts.push(clock.display(words, Cue { act, tick: scene.ticks() }, Cue { act: act + 1 }))
    }
  }

  outcome = if played.is_complete() { Status.placed } else { Status.stranded }
  parts.push(clock.display(caption(report.headline(played), outcome.color), clock.end()))
  parts.join("\n")
}

fn caption(words: Str, color: Str) -> Text {
  "<text font-size='26' text-anchor='middle' dominant-baseline='central' fill='{color}'>{words}</text>"
}
