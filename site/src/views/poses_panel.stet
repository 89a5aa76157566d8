import ../design { Design }
import ../dog/pose { Nap }
import ../packing/layout { Layout }
import ./portrait { Portrait }
import ./pose_editor { PoseEditor }

pub view PosesPanel(edit design: Design, layout: Layout?) {
  var editing = Nap.roach
  live pose = @design.poses.pose(@editing)

  <section>
    <p>
      "Tick the poses to print. Each picture says how many are in the tile. Pick one to adjust it."
    </p>
    <div class="naps">
      for nap in Nap.all {
        <div class="nap" class.unused={not @design.poses.has(nap)}>
          <button
            class="plain"
            aria-label="Adjust {nap.label}"
            aria-pressed={@editing == nap}
            on.click={@editing = nap}
          >
            <Portrait group="nap" design={@design} pose={@design.poses.pose(nap)}/>
          </button>
          <span class="tally">"×{layout?.dogs_in(nap) else 0}"</span>
          <label>
            <input
              type="checkbox"
              checked={@design.poses.has(nap)}
              disabled={@design.poses.has_only(nap)}
              on.change={@design.poses.toggle(nap)}
            />
            {nap.label}
          </label>
        </div>
      }
    </div>
  </section>
  <section>
    <div class="row">
      <h2>"Adjust “{@editing.label}”"</h2>
      <button
        class="small end"
        disabled={@pose == @editing.pose()}
        on.click={@design.poses.adjust(@editing.pose())}
      >
        "Reset pose"
      </button>
    </div>
    <PoseEditor
      key={@editing}
      design={@design}
      pose={@pose}
      on.adjust={@design.poses.adjust(value)}
    />
    <p id="posing-hint">
      "Drag a ring to move a paw, the nose, the neck, the back or the tail. The arrow keys work too."
    </p>
  </section>
}
