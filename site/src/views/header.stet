// The page's title, and the controls that apply to the whole plan.
import ../rules/length { Units }
import ../state/settings

pub view Header() {
  <header>
    <Logo/>
    <hgroup>
      <h1>"Feed Paths"</h1>
      <p class="muted">"How long a board fits through your garage?"</p>
    </hgroup>
    <div class="segmented" role="group" aria-label="Units">
      for units in Units.all {
        <button aria-pressed={units == settings.units} on.click={settings.set_units(units)}>
          {units.label}
        </button>
      }
    </div>
  </header>
}

view Logo() {
  <svg class="logo" viewBox="0 0 32 32" aria-hidden="true">
    <circle class="blade" cx="16" cy="16" r="11.5"/>
    <rect class="plank" x="0.5" y="17" width="31" height="7" rx="1"/>
  </svg>
}
