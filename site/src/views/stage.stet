import extra/zoomable { Zoomable }
import widgets/tabs
import ../cloth/artwork { Artwork }
import ../design { Design }
import ../packing/layout { Layout }
import ../report
import ./overlays { OverlayFields, OverlayPattern, Overlays }
import ./tile_preview { TilePreview }
import ./yardage { Yardage, YardageFields }

table Preview | label: Str {
  tile        | "One tile"
  yardage     | "By the yard"
}

pub view Stage(edit design: Design, layout: Layout, artwork: Artwork) {
  var preview = Preview.tile
  var overlays = Overlays {}

  <div class="toolbar">
    <tabs.Tabs
      id="previews"
      aria-label="Previews"
      items={Preview.all}
      selected={@preview}
      on.select={@preview = value}
    >
      view label(item) { {item.label} }
    </tabs.Tabs>
    if @preview == :yardage { <YardageFields printing={edit @design.printing}/> }
    <OverlayFields overlays={edit @overlays}/>
  </div>
  <OverlayPattern layout={layout} overlays={@overlays}/>
  <tabs.Panel id="previews" class="preview">
    <Zoomable key={@preview} label="Fabric" fills={true}>
      match @preview {
        :tile => <TilePreview artwork={artwork}/>
        :yardage => <Yardage artwork={artwork} design={@design} dogs_in_tile={layout.dog_count()}/>
      }
    </Zoomable>
  </tabs.Panel>
  <Findings layout={layout}/>
}

view Findings(layout: Layout) {
  <div role="status">
    <dl class="findings">
      for finding in report.findings(layout) {
        <div class.needs-attention={finding.is_warning}>
          <dt>{finding.topic}</dt>
          <dd class="headline">{finding.headline}</dd>
          <dd class="detail">{finding.detail}</dd>
        </div>
      }
    </dl>
  </div>
}
