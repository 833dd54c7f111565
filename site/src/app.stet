// A planner that sends long boards through the machines of a garage workshop.
import ./views/plan { Plan }
import ./views/report { Report }

view Page() {
  <div class="app">
    <header class="top">
      <h1>"Feed Paths"</h1>
    </header>
    <main class="workspace">
      <section class="drawings" aria-label="Drawings">
        <div class="sheet"><Plan/></div>
      </section>
      <aside class="panel"><Report/></aside>
    </main>
  </div>
}
