// A planner that sends long boards through the machines of a garage workshop.
import widgets/shortcuts
import widgets/tooltips
import ./state/commands
import ./views/board_bar { BoardBar }
import ./views/feed_panel { FeedPanel }
import ./views/header { Header }
import ./views/plan { Plan }
import ./views/report { Report }

view Page() {
  var listener = shortcuts.Listener()

  <div
    class="app"
    on.keydown={if @listener.press(event, commands.all) is some(chosen) { commands.run(chosen) }}
  >
    <Header/>
    <main class="workspace">
      <section class="drawings" aria-label="Drawings">
        <div class="toolbar"><BoardBar/></div>
        <div class="sheet"><Plan/></div>
        <FeedPanel/>
      </section>
      <aside class="panel"><Report/></aside>
    </main>
    <tooltips.Tooltips/>
  </div>
}
