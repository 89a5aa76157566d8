#!/bin/bash
# Has Chromium paint the SVG file in a frame three tiles wide, so that the frame hides nothing. The
# tile must be all that's painted, and must look as it does when only a frame cuts it off.
set -euo pipefail
folder=$(mktemp -d)
trap 'rm -rf "$folder"' EXIT

expect_trimmed() {
  quoted=$(stet eval site/src/cloth/svg_file.stet -v "Console.print(file_for($1))" | sed -n 's/^ *printed //p')
  cat >"$folder/page.html" <<END
<body><script>
const file = $quoted, side = 512

async function paint(change) {
  const svg = new DOMParser().parseFromString(file, "image/svg+xml").documentElement
  change(svg)
  svg.setAttribute("viewBox", "-256 -256 768 768")
  for (const name of ["width", "height"]) svg.setAttribute(name, 3 * side)
  const image = new Image()
  image.src = "data:image/svg+xml," + encodeURIComponent(new XMLSerializer().serializeToString(svg))
  await new Promise(resolve => image.onload = resolve)
  const pen = Object.assign(document.createElement("canvas"), { width: 3 * side, height: 3 * side }).getContext("2d")
  pen.drawImage(image, 0, 0)
  return pen.getImageData(0, 0, 3 * side, 3 * side).data
}

// The same ground and shapes, with nothing around them that could trim them.
function untrim(svg) {
  svg.replaceChildren(...svg.querySelectorAll("defs, rect[fill], use"))
}

Promise.all([paint(() => {}), paint(untrim)]).then(([shown, whole]) => {
  let stray = 0, changed = 0, overhang = 0
  for (let at = 0; at < 9 * side * side; at++) {
    if (Math.floor(at % (3 * side) / side) == 1 && Math.floor(at / (3 * side * side)) == 1) {
      changed += [0, 1, 2, 3].some(part => Math.abs(shown[4 * at + part] - whole[4 * at + part]) > 64)
    } else {
      stray += shown[4 * at + 3] > 0
      overhang += whole[4 * at + 3] > 0
    }
  }
  document.title = [stray, "pixels outside,", changed, "changed inside, shapes cross the edges:", overhang > 0].join(" ")
})
</script>
END
  found=$(timeout 50 "${CHROME_PATH:-chromium}" --headless --no-sandbox --user-data-dir="$folder/profile" \
    --virtual-time-budget=20000 --dump-dom "file://$folder/page.html" 2>/dev/null | sed -n 's/.*<title>\(.*\)<\/title>.*/\1/p')
  echo "$1: $found"
  [ "$found" = "0 pixels outside, 0 changed inside, shapes cross the edges: true" ]
}

expect_trimmed 'Toss {}'
expect_trimmed 'Toss { dogs: 5, dog_size: 50, filler_size: 150, breaks_stripes: false }'
