import icons { Icon }
import site
import storage
import worker
import extra/undo
import widgets/toasts
import widgets/tooltips
import ./cloth/artwork { Artwork }
import ./design { Design }
import ./drags
import ./packing/layout { Layout }
import ./packing/order { TossNumber }
import ./packing/pack
import ./views/sidebar { Sidebar }
import ./views/stage { Stage }

const config = site.Config { base: "./", wasm: ["site/src/packing/pack"] }

live saved = storage.slot("design", Design {}, on.outside_change: adopt_saved())
var design: Design = @saved.value
live order = @design.order()

// The latest tile to be packed. It stays on show while the next one is being packed.
var layout: Layout? = none
live is_packing = @layout?.order != @order

live coat = @design.coat
live colorway = @design.colorway
live border_color = @design.border_color
live artwork = @layout.map(layout => Artwork(layout, @coat, @colorway, @border_color))

task save {
  run while not drags.is_provisional
  restart on @design

  if @design != @saved.value { @saved.set(@design) }
}

var history = undo.History<Design>.new()

// A drag changes the design many times and is one step, so the design may be ahead of its last
// step.
var last_step: Design = @saved.value
live is_mid_step = @design != @last_step

fn end_step() {
  if @is_mid_step { @history.record(replace(edit @last_step, @design)) }
}

// Another tab's change is a step here too, so that Undo can't skip over it and lose it.
fn adopt_saved() {
  end_step()
  @design = @saved.value
  end_step()
}

fn go_back() {
  end_step()
  @history.undo(edit @design)
  @last_step = @design
}

fn go_forward() {
  end_step()
  @history.redo(edit @design)
  @last_step = @design
}

task repack {
  restart on @order

  // A slider that's being dragged changes the order many times a second.
  if @layout is not none { await sleep(120ms) }
  wanted = @order
  @layout = await worker.run(() => pack.pack(wanted)) else pack.pack(wanted)
}

view Page() {
  // Every control's events end up here, so none can change the design without a way back.
  <drags.Inputs class="studio" on.finish={end_step()}>
    <header>
      <hgroup><h1>"Sleeping Dogs"</h1><p>"Your own hound, by the yard"</p></hgroup>
      <div class="row end">
        <button
          class="ghost"
          disabled={not (@is_mid_step or @history.can_undo())}
          on.click={go_back()}
        >
          "Undo"
        </button>
        <button
          class="ghost"
          disabled={@is_mid_step or not @history.can_redo()}
          on.click={go_forward()}
        >
          "Redo"
        </button>
        <button class="ghost" disabled={@design == Design {}} on.click={@design = Design {}}>
          "Start over"
        </button>
      </div>
      <TossButtons number={edit @design.toss.number}/>
    </header>
    <Sidebar
      design={edit @design}
      layout={@layout}
      artwork={if @is_packing { none } else { @artwork }}
    />
    <main class="stage">
      if @layout is some(layout) and @artwork is some(artwork) {
        <Stage design={edit @design} layout={layout} artwork={artwork}/>
      }
      if @is_packing {
        <p class="packing"><span class="spinner"></span>"Settling the dogs…"</p>
      }
    </main>
    <toasts.ToastList/>
    <tooltips.Tooltips/>
  </drags.Inputs>
}

// A toss's number is its seed, so going back brings back the same tile.
view TossButtons(edit number: TossNumber) {
  <div class="row">
    <button
      class="ghost icon"
      aria-label="Previous toss"
      disabled={@number == 1}
      on.click={@number -= 1}
    >
      <Icon name={icons.chevron_left}/>
    </button>
    <span class="muted number">"Toss {@number}"</span>
    <button class="primary" on.click={@number = TossNumber.of(@number + 1) else 1}>
      <Icon name={icons.shuffle}/>"Toss again"
    </button>
  </div>
}
