// Puts the results of a check into words.
import ./item { Item }

// Such as "Planer, Cart and Tool chest".
pub fn list_names(items: [Item]) -> Text {
  last = items.last() else return ""
  if items.size == 1 { return last.name }
  "{items[..items.size - 1].map(item => item.name).join(", ")} and {last.name}"
}
