// A planner that sends long boards through the machines of a garage workshop.
import ./views/plan { Plan }

view Page() {
  <div class="app">
    <header class="top">
      <h1>"Feed Paths"</h1>
    </header>
    <main class="workspace">
      <section class="drawings" aria-label="Drawings">
        <div class="sheet"><Plan/></div>
      </section>
    </main>
  </div>
}
