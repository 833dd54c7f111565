// The empty space that machines share, as a list and as hatching on the plan.
import ../rules/item { Item }
import ../rules/sharing { Share }
import ../state/checks
import ../state/settings
import ./drawing { Footprint }

// The two machines whose row in the list is being pointed at, or has the focus.
var pointed: (Int, Int)? = none

fn pair(share: Share) -> (Int, Int) { (share.first.id, share.second.id) }

pub view SharedSpace() {
  sharing = checks.sharing

  <section class="shared-space">
    <h2>"Shared space" <span class="swatch"></span></h2>
    if sharing.shares.is_empty() {
      <p class="muted">
        "No two machines share any space for this board. Line up their lanes, or let them use the same standing room."
      </p>
    } else {
      <ul on.pointerleave={@pointed = none}>
        for share in sharing.shares key pair(share) {
          <li
            tabindex="0"
            on.pointerenter={@pointed = pair(share)}
            on.focus={@pointed = pair(share)}
            on.blur={@pointed = none}
          >
            <span class="pair">
              <MachineName machine={share.first}/>" and "<MachineName machine={share.second}/>
            </span>
            <b>{settings.units.area(share.area())}</b>
          </li>
        }
      </ul>
      <p class="muted">
        "Running one at a time, the machines need {settings.units.area(sharing.together)} kept clear for this board. "
        "Without sharing, they’d need {settings.units.area(sharing.apart)}."
      </p>
    }
  </section>
}

view MachineName(machine: Item) {
  <span class="machine-name" data-hue={checks.hue_of(machine.id)}>{machine.name}</span>
}

pub view SharedPatches() {
  <pattern
    id="hatch"
    width="2.4"
    height="2.4"
    patternUnits="userSpaceOnUse"
    patternTransform="rotate(45)"
  >
    <path class="hatch" d="M1.2 0v2.4"/>
  </pattern>
  for share in checks.sharing.shares key pair(share) {
    <g class="patches" class.pointed={@pointed == pair(share)}>
      for i, patch in share.patches key i { <Footprint block={patch}/> }
    </g>
  }
}
