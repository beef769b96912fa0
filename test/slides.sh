#!/bin/sh
# Pastes films into a page of slides, and looks at it in Chromium.
set -eu

if ! command -v chromium > /dev/null; then
  echo "Chromium isn't installed" > "$SKIP_FILE"
  exit 0
fi

printf '#####\n' > bar
printf '#\n#\n#\n#\n#\n' > tower
printf '###\n#.#\n' > arch
printf '#\n' > here
printf '..#\n' > there
"$PROGRAM" bar tower arch --loop --seconds 6 -o show.svg 2> summary
"$PROGRAM" arch bar -o other.svg 2> summary
"$PROGRAM" here there -o stuck.svg 2> summary || test $? = 1

# Prints a slide: its style, its film, and the moment at which that's stopped.
slide() {
  echo "<section style='width: 400px; $1' data-moment='$3'>"
  cat "$2"
  echo "</section>"
}

# Prints the rest of the page, whose names a film might want too, with this film showing.
page() {
  cat <<HTML
<p class='caption'>The page's own caption</p>
<svg width='200' height='40'>
<pattern id='floor' width='8' height='8' patternUnits='userSpaceOnUse'><circle r='4'/></pattern>
<defs><circle id='module' r='9'/><circle id='goal' r='5'/></defs>
<rect width='40' height='40' fill='url(#floor)'/><rect class='trail' x='50' width='40' height='40'/>
<use href='#module' x='110' y='20'/><use href='#goal' x='140' y='20'/>
</svg>
$(slide '' "$1" 1.5)
<script>
for (const slide of document.querySelectorAll('section')) {
  slide.firstElementChild.pauseAnimations()
  slide.firstElementChild.setCurrentTime(slide.dataset.moment)
}
</script>
HTML
}

# Takes a picture of the HTML on standard input. Chromium has no sandbox for root, and it only
# opens these pages.
photograph() {
  { echo '<!doctype html>'; cat; } > "$1.html"
  timeout 60 chromium --headless --no-sandbox --disable-gpu --user-data-dir="$PWD/profile" \
    --window-size=900,700 --screenshot="$PWD/$1.png" "file://$PWD/$1.html" > chromium.log 2>&1
}

# Hidden films change nothing, whether the one that's showing is another or a copy of theirs.
for showing in show.svg other.svg; do
  page $showing | photograph alone
  for hiding in 'visibility: hidden' 'display: none'; do
    {
      for moment in 0.5 1.5 3.5 6 9 12.5 15.5; do
        slide "position: absolute; left: 450px; top: 0; $hiding" show.svg $moment
        slide "position: absolute; left: 450px; top: 300px; $hiding" stuck.svg $moment
      done
      page $showing
    } | photograph together
    cmp alone.png together.png
  done
  mv alone.png "$showing.png"
done

# The pictures do show a film.
if cmp -s show.svg.png other.svg.png; then exit 1; fi
