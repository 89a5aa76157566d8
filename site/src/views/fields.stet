// The small controls that the panels share.
import ../art/dye { Dye, color_of }

// A labeled slider. The caller gives its RangeInput.
pub view Slider(label: Str, reading: Str = "", children: view()) {
  <div class="slider">
    <label><span>{label}</span>children()</label>
    if not reading.is_empty() { <span class="reading">{reading}</span> }
  </div>
}

pub view DyeField(label: Str, edit dye: Dye) {
  <label class="dye"><input type="color" value={edit @dye}/>{label}</label>
}

pub view Swatch(label: Str, main: Dye, accent: Dye, is_chosen: Bool, on.choose) {
  <button
    class="swatch plain"
    data-tip={label}
    aria-label={label}
    aria-pressed={is_chosen}
    on.click={on.choose()}
  >
    <svg viewBox="-10 -10 20 20" aria-hidden="true">
      <circle r="10" fill="{color_of(main)}"/>
      <path
        d="M-7 2L2-7M-5 6L6-5M0 7L7 0"
        stroke="{color_of(accent)}"
        stroke-width="2"
        stroke-linecap="round"
      />
    </svg>
  </button>
}
