import ../design { Design }
import ../dog/build { Breed, Build, Ears, Level }
import ../dog/coat { Coat, Coloring, Muzzle, Pattern }
import ../dog/pose { Nap }
import ./fields { DyeField, Slider, Swatch }
import ./portrait { Portrait }
import ./range_input { RangeInput }

pub view DogPanel(edit design: Design) {
  <div class="sitter"><Portrait group="sitter" design={@design} pose={Nap.flat_out.pose()}/></div>
  <BuildFields build={edit @design.build}/>
  <CoatFields coat={edit @design.coat}/>
}

view BuildFields(edit build: Build) {
  <section>
    <h2>"Build"</h2>
    <div class="segmented" role="group" aria-label="Start from a breed">
      for breed in Breed.all {
        <button aria-pressed={@build == breed.build} on.click={@build = breed.build}>
          {breed.label}
        </button>
      }
    </div>
    <div class="pairs">
      <LevelSlider label="Legs" level={edit @build.legs}/>
      <LevelSlider label="Neck" level={edit @build.neck}/>
      <LevelSlider label="Chest" level={edit @build.chest}/>
      <LevelSlider label="Snout" level={edit @build.snout}/>
      <LevelSlider label="Weight" level={edit @build.weight}/>
      <LevelSlider label="Tail" level={edit @build.tail}/>
    </div>
    <div class="segmented" role="group" aria-label="Ears">
      for ears in Ears.all {
        <button aria-pressed={@build.ears == ears} on.click={@build.ears = ears}>
          "{ears.label} ears"
        </button>
      }
    </div>
  </section>
}

view LevelSlider(label: Str, edit level: Level) {
  <Slider label={label}>
    <RangeInput min="0" max="100" setting={@level} on.slide={@level = value}/>
  </Slider>
}

view CoatFields(edit coat: Coat) {
  <section>
    <h2>"Markings"</h2>
    <div class="swatches" role="group" aria-label="Start from a coat">
      for coloring in Coloring.all {
        sample = coloring.coat
        <Swatch
          label={coloring.label}
          main={sample.color}
          accent={if sample.pattern == :solid { sample.color } else { sample.marking_color }}
          is_chosen={@coat == sample}
          on.choose={@coat = coloring.coat}
        />
      }
    </div>
    <div class="pairs">
      <label>
        "Pattern"
        <select value={edit @coat.pattern}>
          for pattern in Pattern.all { <option value={pattern.name}>{pattern.label}</option> }
        </select>
      </label>
      <label>
        "Muzzle"
        <select value={edit @coat.muzzle}>
          for muzzle in Muzzle.all { <option value={muzzle.name}>{muzzle.label}</option> }
        </select>
      </label>
    </div>
    <div class="dyes">
      <DyeField label="Coat" dye={edit @coat.color}/>
      <DyeField label="Collar" dye={edit @coat.collar}/>
      if @coat.pattern != :solid { <DyeField label="Marks" dye={edit @coat.marking_color}/> }
    </div>
    <div class="pairs">
      <label><input type="checkbox" checked={edit @coat.has_bib}/>"White chest"</label>
      <label><input type="checkbox" checked={edit @coat.has_white_paws}/>"White paws"</label>
      <label><input type="checkbox" checked={edit @coat.has_blaze}/>"White blaze"</label>
      <label>
        <input type="checkbox" checked={edit @coat.has_white_tail_tip}/>"White tail tip"
      </label>
    </div>
  </section>
}
