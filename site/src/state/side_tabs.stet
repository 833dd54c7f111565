// Which tab the side panel shows.

pub table Tab  | label: Str {
  results      | "Results"
  measurements | "Edit"
  garage       | "Garage"
}

pub var shown = Tab.results

pub fn show(tab: Tab) { @shown = tab }
