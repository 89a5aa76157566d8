import widgets/tabs
import ../cloth/artwork { Artwork }
import ./print_panel { PrintPanel }
import ../design { Design }
import ../packing/layout { Layout }
import ./dog_panel { DogPanel }
import ./poses_panel { PosesPanel }
import ./toss_panel { TossPanel }

table Step | label: Str {
  dog      | "Dog"
  poses    | "Poses"
  toss     | "Toss"
  print    | "Print"
}

pub view Sidebar(edit design: Design, layout: Layout?, artwork: Artwork?) {
  var step = Step.dog

  <aside class="sidebar">
    <tabs.Tabs
      id="steps"
      aria-label="Settings"
      items={Step.all}
      selected={@step}
      on.select={@step = value}
    >
      view label(item) { {item.label} }
    </tabs.Tabs>
    <tabs.Panel id="steps" class="panel" key={@step}>
      match @step {
        :dog => <DogPanel design={edit @design}/>
        :poses => <PosesPanel design={edit @design} layout={layout}/>
        :toss => <TossPanel toss={edit @design.toss} tile_inches={@design.printing.tile_inches}/>
        :print => <PrintPanel design={edit @design} artwork={artwork}/>
      }
    </tabs.Panel>
  </aside>
}
