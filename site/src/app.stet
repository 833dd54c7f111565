// A planner that sends long boards through the machines of a garage workshop.
import widgets/shortcuts
import widgets/toasts
import widgets/tooltips
import ./state/commands
import ./views/add_menu { AddMenu }
import ./views/board_bar { BoardBar }
import ./views/feed_panel { FeedPanel }
import ./views/header { Header }
import ./views/plan { Plan }
import ./views/side_panel { SidePanel }

view Page() {
  var listener = shortcuts.Listener()

  <div
    class="app"
    on.keydown={if @listener.press(event, commands.all) is some(chosen) { commands.run(chosen) }}
  >
    <Header/>
    <main class="workspace">
      <section class="drawings" aria-label="Drawings">
        <div class="toolbar"><AddMenu/><BoardBar/></div>
        <div class="sheet"><Plan/></div>
        <FeedPanel/>
      </section>
      <SidePanel/>
    </main>
    <toasts.ToastList/>
    <tooltips.Tooltips/>
  </div>
}
