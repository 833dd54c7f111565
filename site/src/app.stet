// A planner that sends long boards through the machines of a garage workshop.
import widgets/shortcuts
import widgets/toasts
import widgets/tooltips
import ./state/commands
import ./state/feeding
import ./state/plan_files
import ./state/workshop
import ./views/add_menu { AddMenu }
import ./views/board_bar { BoardBar }
import ./views/feed_panel { FeedPanel }
import ./views/header { Header }
import ./views/model_view { ModelView }
import ./views/plan { Plan }
import ./views/side_panel { SidePanel }

view Page() {
  var listener = shortcuts.Listener()

  <div
    class="app"
    on.keydown={
      if @listener.press(event, commands.with_aliases) is some(chosen) { commands.run(chosen) }
    }
  >
    <Header/>
    <main class="workspace">
      <Drawings/>
      <SidePanel/>
    </main>
    <toasts.ToastList/>
    <tooltips.Tooltips/>
  </div>
}

view Drawings() {
  var is_3d = false

  <section class="drawings" aria-label="Drawings">
    if workshop.is_unreadable {
      <p class="alert warning" role="alert">
        "The plan that this browser had saved couldn’t be read, so this is the example. "
        <button class="small" on.click={plan_files.download_unreadable()}>
          "Save its text to a file"
        </button>
      </p>
    }
    <div class="toolbar">
      <AddMenu/>
      <BoardBar/>
      <div class="segmented" role="group" aria-label="View">
        <button aria-pressed={not @is_3d} on.click={@is_3d = false}>"Plan"</button>
        <button
          aria-pressed={@is_3d}
          on.click={
            @is_3d = true
            feeding.replay()
          }
        >
          "3D"
        </button>
      </div>
    </div>
    <div class="sheet">
      if @is_3d { <ModelView/> } else { <Plan/> }
    </div>
    <FeedPanel/>
  </section>
}
