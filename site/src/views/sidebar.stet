import widgets/tabs
import ../design { Design }
import ../packing/layout { Layout }
import ./dog_panel { DogPanel }
import ./poses_panel { PosesPanel }

table Step | label: Str {
  dog      | "Dog"
  poses    | "Poses"
}

pub view Sidebar(edit design: Design, layout: Layout?) {
  var step = Step.dog

  <aside class="sidebar">
    <tabs.Tabs
      id="steps"
      aria-label="Settings"
      items={Step.all}
      selected={@step}
      on.select={@step = value}
    >
      view label(item) { {item.label} }
    </tabs.Tabs>
    <tabs.Panel id="steps" class="panel" key={@step}>
      match @step {
        :dog => <DogPanel design={edit @design}/>
        :poses => <PosesPanel design={edit @design} layout={layout}/>
      }
    </tabs.Panel>
  </aside>
}
