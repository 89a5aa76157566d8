import extra/zoomable { Zoomable }
import widgets/tabs
import ../cloth/artwork { Artwork }
import ../design { Design }
import ../packing/layout { Layout }
import ../report
import ./arranger { Arranger }
import ./overlays { OverlayFields, OverlayPattern, Overlays }
import ./yardage { Yardage, YardageFields }

table Preview | label: Str {
  tile        | "One tile"
  yardage     | "By the yard"
}

pub view Stage(edit design: Design, layout: Layout, artwork: Artwork) {
  var preview = Preview.tile
  var overlays = Overlays {}

  <div class="toolbar">
    <tabs.Tabs
      id="previews"
      aria-label="Previews"
      items={Preview.all}
      selected={@preview}
      on.select={@preview = value}
    >
      view label(item) { {item.label} }
    </tabs.Tabs>
    if @preview == :yardage { <YardageFields printing={edit @design.printing}/> }
    <OverlayFields overlays={edit @overlays}/>
  </div>
  <OverlayPattern layout={layout} overlays={@overlays}/>
  <tabs.Panel id="previews" class="previews">
    match @preview {
      :tile => <Arranger
        order={@design.order()}
        layout={layout}
        artwork={artwork}
        tile_inches={@design.printing.tile_inches}
        on.arrange={@design.arrangement = value}
      />
      :yardage => <div class="preview">
        <Zoomable label="Fabric" fills={true}>
          <Yardage artwork={artwork} design={@design} dogs_in_tile={layout.dog_count()}/>
        </Zoomable>
      </div>
    }
  </tabs.Panel>
  <Findings layout={layout}/>
}

view Findings(layout: Layout) {
  <div role="status">
    <dl class="findings">
      for finding in report.findings(layout) {
        <div class.needs-attention={finding.is_warning}>
          <dt>{finding.topic}</dt>
          <dd class="headline">{finding.headline}</dd>
          <dd class="detail">{finding.detail}</dd>
        </div>
      }
    </dl>
  </div>
}
