#!/bin/bash
# Has Chromium paint the SVG file in a frame three tiles wide, so that the frame hides nothing. The
# tile must be all that's painted, and must look as it does when only a frame cuts it off.
set -euo pipefail
folder=$(mktemp -d)
trap 'rm -rf "$folder"' EXIT

expect_trimmed() {
  quoted=$(stet eval site/src/cloth/svg_file.stet -v "Console.print(file_for($1))" | sed -n 's/^ *printed //p')
  cat >"$folder/page.html" <<END
<body><script>
const file = $quoted, side = 512

// The frame reaches this many tiles past each edge.
async function paint(change, beyond) {
  const svg = new DOMParser().parseFromString(file, "image/svg+xml").documentElement
  const tiles = 1 + 2 * beyond, size = { width: tiles * side, height: tiles * side }
  change(svg)
  svg.setAttribute("viewBox", [-beyond, -beyond, tiles, tiles].map(part => 256 * part).join(" "))
  for (const name in size) svg.setAttribute(name, size[name])
  const image = new Image()
  image.src = "data:image/svg+xml," + encodeURIComponent(new XMLSerializer().serializeToString(svg))
  await new Promise(resolve => image.onload = resolve)
  const pen = Object.assign(document.createElement("canvas"), size).getContext("2d")
  pen.drawImage(image, 0, 0)
  return pen
}

const keep = svg => {}

// The same ground and shapes, with nothing around them that could trim them.
const untrim = svg => svg.replaceChildren(...svg.querySelectorAll("defs, rect[fill], use"))

const pixels = pen => new Uint32Array(pen.getImageData(0, 0, pen.canvas.width, pen.canvas.height).data.buffer)

function count_outside(pen) {
  pen.clearRect(side, side, side, side)
  return pixels(pen).filter(pixel => pixel != 0).length
}

Promise.all([paint(keep, 1), paint(untrim, 1), paint(keep, 0), paint(untrim, 0)]).then(pens => {
  const [stray, overhang] = pens.slice(0, 2).map(count_outside)
  const [shown, whole] = pens.slice(2).map(pixels)
  const changed = shown.filter((pixel, at) => pixel != whole[at]).length
  document.title = [stray, "pixels outside,", changed, "changed inside, shapes cross the edges:", overhang > 0].join(" ")
})
</script>
END
  found=$(timeout 50 "${CHROME_PATH:-chromium}" --headless --no-sandbox --user-data-dir="$folder/profile" \
    --virtual-time-budget=20000 --dump-dom "file://$folder/page.html" 2>/dev/null | sed -n 's/.*<title>\(.*\)<\/title>.*/\1/p')
  echo "$1: $found"
  [ "$found" = "0 pixels outside, 0 changed inside, shapes cross the edges: true" ]
}

expect_trimmed 'Toss {}'
expect_trimmed 'Toss { dogs: 5, dog_size: 50, filler_size: 150, breaks_stripes: false }'
expect_trimmed 'Toss { border: 3 }'
