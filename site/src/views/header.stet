// The page's title, and the controls that apply to the whole plan.
import icons { Icon }
import ../rules/length { Units }
import ../state/settings
import ../state/workshop
import ./file_menu { FileMenu }
import ./help { HelpButton }

pub view Header() {
  <header>
    <Logo/>
    <hgroup>
      <h1>"Feed Paths"</h1>
      <p class="muted">"Drag the machines around, and see how long a board each can take."</p>
    </hgroup>
    <button
      class="ghost icon"
      aria-label="Undo"
      data-tip="Undo"
      disabled={not workshop.can_undo}
      on.click={workshop.undo_change()}
    >
      <Icon name={icons.undo_2}/>
    </button>
    <button
      class="ghost icon"
      aria-label="Redo"
      data-tip="Redo"
      disabled={not workshop.can_redo}
      on.click={workshop.redo_change()}
    >
      <Icon name={icons.redo_2}/>
    </button>
    <div class="segmented" role="group" aria-label="Units">
      for units in Units.all {
        <button aria-pressed={units == settings.units} on.click={settings.set_units(units)}>
          {units.label}
        </button>
      }
    </div>
    <FileMenu/>
    <HelpButton/>
  </header>
}

view Logo() {
  <svg class="logo" viewBox="0 0 32 32" aria-hidden="true">
    <circle class="blade" cx="16" cy="16" r="11.5"/>
    <rect class="plank" x="0.5" y="17" width="31" height="7" rx="1"/>
  </svg>
}
