// The report, which is always in view, and the tabs that go under it.
import widgets/tabs
import ../state/checks
import ../state/selection
import ../state/side_tabs { Tab }
import ./door_form { DoorForm }
import ./garage_form { GarageForm }
import ./item_form { ItemForm }
import ./ladder { Ladder }
import ./report { Report }
import ./shared_space { SharedSpace }

pub view SidePanel() {
  <aside class="panel">
    <Report/>
    <tabs.Tabs
      id="details"
      aria-label="Details"
      items={Tab.all}
      selected={side_tabs.shown}
      on.select={side_tabs.show(value)}
    >
      view label(tab) { {tab.label} }
    </tabs.Tabs>
    <tabs.Panel id="details">
      match side_tabs.shown {
        :results => {
          if checks.watched is some(run) { <Ladder run={run}/> }
          if checks.runs.size > 1 { <SharedSpace/> }
        }
        :measurements => <PickedForm/>
        :garage => <GarageForm/>
      }
    </tabs.Panel>
  </aside>
}

view PickedForm() {
  if selection.item is some(item) {
    <ItemForm key={item.id} item={item}/>
  } else if selection.door is some(door) {
    <DoorForm key={door.id} door={door}/>
  } else {
    <section>
      <p class="muted">
        "Click something on the plan to change its size, its height or its wheels."
      </p>
    </section>
  }
}
