// The report, and the details that go under it.
import ../state/checks
import ./ladder { Ladder }
import ./report { Report }
import ./shared_space { SharedSpace }

pub view SidePanel() {
  <aside class="panel">
    <Report/>
    if checks.watched is some(run) { <Ladder run={run}/> }
    <SharedSpace/>
  </aside>
}
