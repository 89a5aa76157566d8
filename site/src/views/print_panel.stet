import icons { Icon }
import ../cloth/artwork { Artwork }
import ../cloth/colorway { Colorway, Scheme }
import ../cloth/png_file { dots_per_inch }
import ../design { Design }
import ../downloads
import ./fields { DyeField, Slider, Swatch }
import ./range_input { RangeInput }

// `artwork` is none while a tile is being packed, so that a download always matches the settings.
pub view PrintPanel(edit design: Design, artwork: Artwork?) {
  live inches = @design.printing.tile_inches
  live pixels = (@inches * dots_per_inch).with_commas()
  live border_inches = @design.toss.dog_inches(@inches) * F64(@design.toss.border) / 100.0

  <ColorFields colorway={edit @design.colorway}/>
  <section>
    <h2>"Round each dog"</h2>
    <Slider label="Border" reading="{@border_inches.to_fixed(2)} in">
      <RangeInput
        min="0"
        max="3"
        setting={@design.toss.border}
        on.slide={@design.toss.border = value}
      />
    </Slider>
    <DyeField label="Border color" dye={edit @design.border_color}/>
    <p>
      "A border helps a dark dog show on dark cloth. It takes room, so changing its width deals the loose dogs again."
    </p>
  </section>
  <section>
    <h2>"Print one tile"</h2>
    <Slider label="Tile size" reading="{@inches} in">
      <RangeInput
        min="8"
        max="24"
        setting={@design.printing.tile_inches}
        on.slide={@design.printing.tile_inches = value}
      />
    </Slider>
    <p>
      "The dogs grow and shrink with the tile. Ask your printer for a basic repeat, and not a half-drop or a mirror."
    </p>
    <div class="pairs">
      <button
        disabled={artwork is none}
        aria-busy={downloads.save_png.running}
        on.click={downloads.save_png(artwork else return, @inches)}
      >
        <Icon name={icons.download}/>"Download PNG"
      </button>
      <button
        disabled={artwork is none}
        on.click={downloads.save_svg(artwork else return, @inches)}
      >
        <Icon name={icons.download}/>"Download SVG"
      </button>
    </div>
    <p>
      "The PNG is {@pixels} × {@pixels} pixels, at {dots_per_inch} dpi. The SVG is sharp at any size."
    </p>
  </section>
}

view ColorFields(edit colorway: Colorway) {
  <section>
    <h2>"Colors"</h2>
    <div class="swatches" role="group" aria-label="Start from a scheme">
      for scheme in Scheme.all {
        <Swatch
          label={scheme.label}
          main={scheme.colorway.ground}
          accent={scheme.colorway.socks}
          is_chosen={@colorway == scheme.colorway}
          on.choose={@colorway = scheme.colorway}
        />
      }
    </div>
    <div class="dyes">
      <DyeField label="Cloth" dye={edit @colorway.ground}/>
      <DyeField label="Bones" dye={edit @colorway.bones}/>
      <DyeField label="Socks" dye={edit @colorway.socks}/>
      <DyeField label="Balls" dye={edit @colorway.balls}/>
    </div>
  </section>
}
