// Turns a show's ticks into the times of a film, and writes the animations that run by them.
import ../timeline { Scene }

// How long the first shape is held, each one between two acts, and the last.
const opening_seconds = 1.0
const hold_seconds = 2.0
const closing_seconds = 3.0

// Unless a length is asked for, a short show plays at this pace, and a long one is sped up to fit.
const ticks_per_second = 12.0
const max_default_seconds_per_act = 60.0

// A time in the film. Both count from 0, and an act begins when the hold before it ends.
pub data Cue { act: Int, tick: Int = 0 }

// Every animation runs for the whole film, and gives its times as fractions of that.
pub type FilmClock {
  ticks: Int,               // of all the acts together
  ticks_before: List<Int>,  // each act
  seconds: F64,             // how long all the ticks take
  repeats: Bool,
}

pub fn FilmClock.new(scenes: [Scene], seconds: F64?, repeats: Bool) -> FilmClock {
  var ticks = 0, ticks_before = List<Int>()
  for scene in scenes {
    ticks_before.push(ticks)
    ticks += scene.ticks()
  }

  natural = min(F64(ticks) / ticks_per_second, max_default_seconds_per_act * F64(scenes.size))
  FilmClock {
    ticks,
    ticks_before,
    seconds: if ticks == 0 { 0.0 } else { seconds else natural },
    repeats,
  }
}

pub fn FilmClock.last_act(self) -> Int { @ticks_before.size - 1 }

// When the closing pause begins.
pub fn FilmClock.end(self) -> Cue {
  Cue { act: @last_act(), tick: @ticks - @ticks_before[@last_act()] }
}

fn FilmClock.held_seconds(self) -> F64 { hold_seconds * F64(@last_act()) }

fn FilmClock.total_seconds(self) -> F64 {
  opening_seconds + @seconds + @held_seconds() + closing_seconds
}

fn FilmClock.key_time(self, cue: Cue) -> Text {
  tick = @ticks_before[cue.act] + cue.tick
  moving = if tick == 0 { 0.0 } else { @seconds * F64(tick) / F64(@ticks) }
  elapsed = moving + hold_seconds * F64(cue.act)

  // The digits grow with the show's length in ticks, counting the holds, and in seconds, so that
  // rounding never merges two ticks or shortens a pause.
  length = if @ticks == 0 { 0.0 } else { F64(@ticks) * (1.0 + @held_seconds() / @seconds) }
  digits = max(length, @total_seconds()).to_fixed(0).size + 3
  ((opening_seconds + elapsed) / @total_seconds()).to_fixed(digits)
}

// The value that an attribute has at a cue.
pub data Key { cue: Cue, value: Text }

fn FilmClock.timing(self, values: [Text], times: [Text]) -> Text {
  repeat_count = if @repeats { "indefinite" } else { "1" }
  "values='{values.join(";")}' keyTimes='{times.join(";")}' "
    + "dur='{@total_seconds().to_fixed(3)}s' repeatCount='{repeat_count}'"
}

// Moves evenly from each key's position to the next.
pub fn FilmClock.glide(self, keys: [Key]) -> Text {
  values = keys.map(key => key.value)
  timing = @timing(
    values.first_items(1) + values + values.last_items(1),
    [Text("0")] + keys.map(key => @key_time(key.cue)) + [Text("1")],
  )

  "<animateTransform attributeName='transform' type='translate' {timing}/>"
}

// Switches an attribute from its first value to each key's in turn.
pub fn FilmClock.switch(self, attribute: Str, first: Text, keys: [Key]) -> Text {
  timing =
    @timing([first] + keys.map(key => key.value), [Text("0")] + keys.map(key => @key_time(key.cue)))

  "<animate attributeName='{attribute}' calcMode='discrete' {timing}/>"
}

// Shows the content between two cues. Without one, it shows from the beginning or until the end.
// It uses `display`, since a thing whose `visibility` is on shows even in a slide that's hidden.
pub fn FilmClock.display(self, content: Str, from: Cue? = none, until: Cue? = none) -> Text {
  var keys = List<Key>()
  if from is some(cue) { keys.push(Key { cue, value: "inline" }) }
  if until is some(cue) { keys.push(Key { cue, value: "none" }) }
  at_start = if from is none { "inline" } else { "none" }
  at_end = if until is none { "inline" } else { "none" }
  "<g display='{at_end}'>{@switch("display", at_start, keys)}{content}</g>"
}
