// Starting a plan, and opening, saving or printing one.
import icons { Icon }
import uploads
import widgets/menus
import ../rules/example { empty_shop, example_shop }
import ../state/plan_files
import ../state/side_tabs
import ../state/workshop

// It's a popover and not a menu, since a menu would close and take the file chooser with it.
pub view FileMenu() {
  fn start_empty() {
    plan_files.start_with(empty_shop(), "This garage is empty.")
    side_tabs.show(:garage)
  }

  <menus.Popover class="ghost" aria-label="File" popup_label="File actions">
    view label() {
      <Icon name={icons.folder_open}/>
      <span class="wide-only">"File"</span>
    }
    <div class="actions">
      <Action icon={icons.file_plus} on.click={start_empty()}>"Start with an empty garage"</Action>
      <Action
        icon={icons.warehouse}
        on.click={plan_files.start_with(example_shop(), "This is the example.")}
      >
        "Load the example"
      </Action>
      <uploads.FileButton
        class="ghost"
        accept=".json,application/json"
        multiple={false}
        on.files={
          for file in value { plan_files.open(file) }
          menus.close_popover()
        }
      >
        <Icon name={icons.upload}/>
        "Open a plan…"
      </uploads.FileButton>
      if workshop.can_bring_back {
        <Action icon={icons.archive_restore} on.click={plan_files.bring_back()}>
          "Bring back my last plan"
        </Action>
      }
      <Action icon={icons.download} on.click={plan_files.download()}>"Save to a file"</Action>
      <Action icon={icons.printer} on.click={Window.print()}>"Print"</Action>
    </div>
  </menus.Popover>
}

view Action(icon: icons.Drawing, children: view(), on.click) {
  <button
    class="ghost"
    on.click={
      menus.close_popover()
      on.click()
    }
  >
    <Icon name={icon}/>children()
  </button>
}
