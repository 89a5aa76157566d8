import ../packing/order { FillerCount, Toss }
import ./fields { Slider }
import ./range_input { RangeInput }

pub view TossPanel(edit toss: Toss, tile_inches: Int) {
  live dog_inches = @toss.dog_inches(tile_inches)
  live spacing_inches = @dog_inches * F64(@toss.spacing) / 100.0

  <section>
    <h2>"Dogs in each tile"</h2>
    <Slider label="How many" reading="{@toss.dogs}">
      <RangeInput min="1" max="40" setting={@toss.dogs} on.slide={@toss.dogs = value}/>
    </Slider>
    <Slider label="Dog size" reading="{@dog_inches.to_fixed(1)} in">
      <RangeInput min="20" max="50" setting={@toss.dog_size} on.slide={@toss.dog_size = value}/>
    </Slider>
    <Slider label="Spacing" reading="{@spacing_inches.to_fixed(2)} in">
      <RangeInput min="0" max="10" setting={@toss.spacing} on.slide={@toss.spacing = value}/>
    </Slider>
    <p>
      "Size is a greyhound's length from nose to rump. No two shapes come closer than the spacing."
    </p>
  </section>
  <section>
    <h2>"Fillers"</h2>
    <FillerSlider label="Bones" count={edit @toss.bones}/>
    <FillerSlider label="Socks" count={edit @toss.socks}/>
    <FillerSlider label="Balls" count={edit @toss.balls}/>
    <Slider label="Filler size" reading="{@toss.filler_size}%">
      <RangeInput
        min="60"
        max="150"
        step="5"
        setting={@toss.filler_size}
        on.slide={@toss.filler_size = value}
      />
    </Slider>
    <p>"They take turns, and each goes into the largest gap that's left and can take it."</p>
  </section>
  <section>
    <h2>"Accidental stripes"</h2>
    <label>
      <input type="checkbox" role="switch" checked={edit @toss.breaks_stripes}/>"Break up stripes"
    </label>
    <p>
      "An empty lane or a row of one pose is easy to miss in a tile, and hard to miss across a duvet. The page looks for both across, down and at 45°. It also looks for lanes that go two across for each one down, or one across for each two down, rising or falling. It looks at no other slants, so check By the yard for those."
    </p>
  </section>
}

view FillerSlider(label: Str, edit count: FillerCount) {
  <Slider label={label} reading="{@count}">
    <RangeInput min="0" max="40" setting={@count} on.slide={@count = value}/>
  </Slider>
}
