import ../cloth/artwork { Artwork }
import ../packing/layout { Layout }
import ../report
import ./tile_preview { TilePreview }

pub view Stage(layout: Layout, artwork: Artwork) {
  <div class="preview"><TilePreview artwork={artwork}/></div>
  <div role="status">
    <dl class="findings">
      for finding in report.findings(layout) {
        <div class.needs-attention={finding.is_warning}>
          <dt>{finding.topic}</dt>
          <dd class="headline">{finding.headline}</dd>
          <dd class="detail">{finding.detail}</dd>
        </div>
      }
    </dl>
  </div>
}
