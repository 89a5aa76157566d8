import icons { Icon }
import site
import storage
import worker
import widgets/toasts
import ./cloth/artwork { Artwork }
import ./design { Design }
import ./packing/layout { Layout }
import ./packing/order { TossNumber }
import ./packing/pack
import ./views/sidebar { Sidebar }
import ./views/stage { Stage }

const config = site.Config { base: "./", wasm: ["site/src/packing/pack"] }

live saved = storage.slot("design", Design {}, on.outside_change: adopt_saved())
var design: Design = @saved.value
live order = @design.order()

// The latest tile to be packed. It stays on show while the next one is being packed.
var layout: Layout? = none
live is_packing = @layout?.order != @order

live coat = @design.coat
live colorway = @design.colorway
live artwork = @layout.map(layout => Artwork(layout, @coat, @colorway))

task save {
  restart on @design

  if @design != @saved.value { @saved.set(@design) }
}

fn adopt_saved() { @design = @saved.value }

action start_over() {
  overlap if running

  before = @design
  @design = Design {}
  if await toasts.show_with_button("Everything is back as it began.", "Undo") { @design = before }
}

task repack {
  restart on @order

  // A slider that's being dragged changes the order many times a second.
  if @layout is not none { await sleep(120ms) }
  wanted = @order
  @layout = await worker.run(() => pack.pack(wanted)) else pack.pack(wanted)
}

view Page() {
  <div class="studio">
    <header>
      <hgroup><h1>"Sleeping Dogs"</h1><p>"Your own hound, by the yard"</p></hgroup>
      <button class="ghost end" disabled={@design == Design {}} on.click={start_over()}>
        "Start over"
      </button>
      <TossButtons number={edit @design.toss.number}/>
    </header>
    <Sidebar
      design={edit @design}
      layout={@layout}
      artwork={if @is_packing { none } else { @artwork }}
    />
    <main class="stage">
      if @layout is some(layout) and @artwork is some(artwork) {
        <Stage design={edit @design} layout={layout} artwork={artwork}/>
      }
      if @is_packing {
        <p class="packing"><span class="spinner"></span>"Settling the dogs…"</p>
      }
    </main>
    <toasts.ToastList/>
  </div>
}

// A toss's number is its seed, so going back brings back the same tile.
view TossButtons(edit number: TossNumber) {
  <div class="row">
    <button
      class="ghost icon"
      aria-label="Previous toss"
      disabled={@number == 1}
      on.click={@number -= 1}
    >
      <Icon name={icons.undo_2}/>
    </button>
    <span class="muted number">"Toss {@number}"</span>
    <button class="primary" on.click={@number = TossNumber.of(@number + 1) else 1}>
      <Icon name={icons.shuffle}/>"Toss again"
    </button>
  </div>
}
