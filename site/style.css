@import "stet/look";

@palette { color: #b8492f; gray: warm }

:root {
  --font-heading: "Iowan Old Style", Palatino, Georgia, serif;
  --radius: 10px;
  --paper: light-dark(#faf5ec, #1f1b19);
}

body { background: var(--paper) }

/* The frame */

/* It fills the window, and the page scrolls if the stage needs more than that. */
.studio {
  display: grid;
  grid-template: auto 1fr / 25rem minmax(0, 1fr);
  min-height: 100dvh;
}

.studio > header {
  grid-column: 1 / -1;
  display: flex;
  flex-wrap: wrap;
  align-items: center;
  justify-content: space-between;
  gap: 0.5rem 1rem;
  padding: 0.75rem 1.25rem;
  border-bottom: 1.5px dashed var(--border);
}

hgroup { display: flex; flex-flow: row wrap; align-items: baseline; gap: 0 1rem }
hgroup h1 { margin: 0; font-size: 1.9rem; font-style: italic }
hgroup p { margin: 0; color: var(--muted-foreground) }

/* The stage */

.stage {
  position: relative;
  display: grid;
  grid-template: auto 1fr auto / minmax(0, 1fr);
  gap: 0.75rem;
  padding: 0.5rem 1.25rem 1rem;
}

.toolbar { display: flex; flex-wrap: wrap; align-items: center; gap: 0.5rem 1rem }
.toolbar [role="tablist"] { margin-right: auto }
.toolbar .slider { width: 14rem; --label-width: 3rem }
.toolbar .reading { width: 2rem }
.toolbar select { width: auto }

.previews { display: flex; flex-direction: column; gap: 0.5rem; margin: 0; padding: 0 }

.preview {
  flex: 1;
  min-height: 208px;
  container-type: size;
  border-radius: var(--radius);
  overflow: hidden;
}
.tile-preview, .yardage { display: block; width: 100cqw; height: 100cqh }
.tile-edge-shadow { fill: none; stroke: #000a; stroke-width: 1.6 }
.tile-edge { fill: none; stroke: white; stroke-width: 0.9; stroke-dasharray: 3 2 }

.definitions { position: absolute; width: 0; height: 0 }
.lane-mark { fill: #18c8ff40 }
.lane-edges { stroke: #0060d0 }
.row-mark { fill: #ff2d8770 }
.gap-mark circle { fill: #0005; stroke: white; stroke-width: 0.35 }
.gap-mark text {
  fill: white;
  stroke: black;
  stroke-width: 1;
  paint-order: stroke;
  font: bold 5px var(--font-sans);
  text-anchor: middle;
}

.pin line { stroke: white; stroke-width: 0.9; stroke-linecap: round; filter: drop-shadow(0 0 0.4px black) }
.pin circle { fill: #e5202e; stroke: white; stroke-width: 0.7 }

.tile-preview { user-select: none }
#chosen-dog { pointer-events: none; outline: none }
.preview:has(#chosen-dog:focus-visible) { outline: 2px solid #0a84ff; outline-offset: 1px }
.left-behind { opacity: 0.75 }
.lifted path { fill: none; stroke-linejoin: round }
.lifted .ring-shadow { stroke: white }
.lifted .ring { stroke: #0a84ff }
.lifted.blocked .ring { stroke: #e5202e }
.lifted.blocked use { opacity: 0.55 }

.arranging, .arranging fieldset { display: flex; flex-flow: row wrap; align-items: center; gap: 0.4rem 1rem }
.arranging fieldset { width: 100%; min-width: 0; margin: 0; padding: 0; border: none }
.arranging .row { flex-wrap: nowrap; align-items: center; gap: 0.4rem }
.arranging label { display: flex; align-items: center; gap: 0.35rem; white-space: nowrap }
.arranging select { width: 10.5rem }
.arranging fieldset select { width: 8.5rem }
.arranging [type="number"] { width: 4.4rem; padding-inline: 0.4rem }
/* An "in" belongs to the field before it, and mustn't be read with the next label. */
.arranging fieldset, .arranging .place { column-gap: 1.5rem }
.arranging .turning { flex: 1 16rem }
.arranging [type="range"] { flex: 1; width: 4rem; min-width: 0 }
.arranging .notice { flex: 1 20rem; margin: 0; font-size: 0.82rem; color: var(--muted-foreground) }
.arranging .refusal { font-weight: bold; color: light-dark(#b3121d, #ff8a92) }

.yardage { background: light-dark(#e9dfcd, #352e29); fill: var(--foreground) }
.selvage { fill: #fffdf6; filter: drop-shadow(0 0.3px 0.5px #0005) }
.ruler { fill: #3a2f1c; font-size: 1.7px; text-anchor: end }
.ruler rect { fill: #f2cf5b }
.ruler line { stroke: #3a2f1c; stroke-width: 0.1 }
.caption { font: italic 3.2px var(--font-heading) }
.aside { font-size: 2px; opacity: 0.75 }

.packing {
  position: absolute;
  top: 4.5rem;
  left: 50%;
  translate: -50%;
  display: flex;
  align-items: center;
  gap: 0.5rem;
  margin: 0;
  padding: 0.5rem 1rem;
  border-radius: 2rem;
  background: var(--card);
  box-shadow: 0 2px 12px #0004;
  white-space: nowrap;
}

.findings { display: grid; grid-template-columns: repeat(3, 1fr); gap: 0.75rem; margin: 0 }

.findings > div {
  display: grid;
  grid-template-columns: auto 1fr;
  align-content: start;
  align-items: baseline;
  gap: 0 0.5rem;
  min-height: 5.2rem;
  padding: 0.5rem 0.8rem;
  border: 1px solid var(--border);
  border-radius: var(--radius);
  background: var(--card);
}

.findings > .needs-attention { border-color: #d9922b; background: light-dark(#fdeecb, #43320f) }
.findings dd { margin: 0 }
.findings .headline { font: bold 1.25rem var(--font-heading) }
.findings .detail { grid-column: 1 / -1; font-size: 0.82rem }

/* The panels */

/* It's as tall as the stage, and its panel scrolls. */
.sidebar { display: flex; flex-direction: column; padding-top: 0.5rem; contain: size }
.sidebar [role="tablist"] { flex: none; margin-left: 1.25rem }
.sidebar [role="tab"] { flex: 1; justify-content: center }

.panel {
  display: grid;
  grid-template-columns: minmax(0, 1fr);
  align-content: start;
  gap: 1.1rem;
  margin: 0;
  padding: 0.75rem 0.25rem 1rem 1.25rem;
  overflow-y: auto;
}

.panel section { display: grid; grid-template-columns: minmax(0, 1fr); gap: 0.65rem }
.panel h2 { margin: 0; font-size: 1.15rem }
.panel p { margin: 0; font-size: 0.82rem; color: var(--muted-foreground) }
.panel .segmented { display: flex; width: 100% }
.panel .segmented button { flex: auto; padding-inline: 0.3rem }

.portrait { display: block; width: 100%; border-radius: var(--radius) }

/* The dog stays in view while its markings are scrolled to. */
.sitter {
  position: sticky;
  top: -0.75rem;
  z-index: 1;
  margin: -0.75rem -0.25rem -0.4rem -0.5rem;
  padding: 0.75rem 0.25rem 0.4rem 0.5rem;
  background: var(--paper);
}
.sitter .portrait { max-height: 24dvh }

.pairs { display: grid; grid-template-columns: repeat(2, minmax(0, 1fr)); gap: 0.5rem 1rem }

.slider { display: flex; align-items: center; gap: 0.5rem; --label-width: 5rem }
.pairs .slider { --label-width: 3rem }
.slider label {
  flex: 1;
  display: grid;
  grid-template-columns: var(--label-width) minmax(0, 1fr);
  align-items: center;
}
.slider input { grid-column: 2; width: 100% }
.reading { width: 3.2rem; text-align: end; font-variant-numeric: tabular-nums }

.dyes, .swatches { display: flex; flex-wrap: wrap; gap: 0.6rem 0.8rem }
.dye { display: flex; align-items: center; gap: 0.35rem }
.dye input { width: 2rem; height: 2rem; min-height: 0 }

.swatch {
  width: 2.3rem;
  height: 2.3rem;
  padding: 0;
  border-radius: 50%;
  box-shadow: 0 0 0 1px var(--input);
}
.swatch svg { display: block; width: 100%; height: 100% }
.swatch[aria-pressed="true"] { box-shadow: 0 0 0 2px var(--paper), 0 0 0 4px var(--primary) }

/* Poses */

.naps { display: grid; grid-template-columns: repeat(3, minmax(0, 1fr)); gap: 0.6rem }
.nap { position: relative; display: grid; gap: 0.3rem; align-content: start }
.nap button { display: block; width: 100%; padding: 0; border-radius: var(--radius) }
.nap button[aria-pressed="true"] { box-shadow: 0 0 0 2px var(--paper), 0 0 0 4px var(--primary) }
.nap label { gap: 0.3rem; font-size: 0.8rem }
.nap.unused .portrait { opacity: 0.35 }

.tally {
  position: absolute;
  top: 3px;
  left: 3px;
  padding: 0 0.3rem;
  border-radius: 1rem;
  background: var(--card);
  font-size: 0.7rem;
}

/* A finger can't scroll from the editor, so it mustn't fill a short window. */
.pose-editor { max-width: 100dvh; margin-inline: auto; touch-action: none; user-select: none }
.handle {
  fill: #22b8ff22;
  stroke: #22b8ff;
  stroke-width: 0.9;
  filter: drop-shadow(0 0 0.5px black);
  cursor: grab;
}
.handle:hover, .handle:focus { fill: #22b8ffaa; outline: none }
.handle:active { cursor: grabbing }

@media (prefers-reduced-motion: no-preference) {
  .pose-editor .centered { transition: translate 0.2s }
}

/* On a narrow screen the cloth comes first, and the whole page scrolls. */
@media (max-width: 56rem) {
  .studio { grid-template: auto auto 1fr / minmax(0, 1fr); min-height: 0 }
  .stage { grid-row: 2; grid-template-rows: auto auto auto }
  .preview { flex: none; height: min(90vw, 55dvh) }
  .sidebar { contain: none }
  .panel { padding-right: 1.25rem; overflow: visible }
  .sidebar [role="tablist"] { margin-right: 1.25rem }
  .toolbar [role="tablist"] { width: 100% }
  .packing { top: 7rem }
  .findings { grid-template-columns: 1fr; gap: 0.4rem }
  .findings > div { min-height: 0; padding-block: 0.25rem }
}
