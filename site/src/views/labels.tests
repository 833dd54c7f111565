import json
import random
import test_tabs { BrowserTab, css }
import ../rules/catalog { Kind }
import ../rules/garage { DoorKind, Wall }
import ../rules/helpers as plans { garage_with, usual }
import ../rules/item { Heading, Name }
import ./helpers { have_no_overlap, odd_names, open_still, open_with, piece, screens }

with test_tabs

fn post(id: Int, name: Name, x: Int, y: Int) -> Item { Item { ..usual(id, :post, x, y), name } }

fn names_shown(tab: BrowserTab) -> List<Text> { tab.texts(css("#plan .label .name")) }

// A tag's colored box counts too, since it would hide what's under it.
fn are_all_apart(tab: BrowserTab) -> Bool {
  have_no_overlap(tab, "#plan text") and have_no_overlap(tab, "#plan :is(.label, .sign)")
}

test "everything in the example has its label, on a desktop and on a phone" {
  tab = open_still()
  for (width, height) in screens {
    tab.resize(width, height)
    expect names_shown(tab).size == 12 and tab.count(css(".sign")) == 3 and are_all_apart(tab)
  }
}

test "the labels of posts that stand close don't overlap, whichever is picked" {
  posts = [
    post(1, "Near post", 200, 43), post(2, "Middle post", 208, 43), post(3, "Far post", 216, 43),
  ]
  tab = open_with(garage_with(240, 96, posts))
  for (width, height) in screens {
    tab.resize(width, height)
    expect are_all_apart(tab) and names_shown(tab) == ["Near post", "Middle post", "Far post"]
    for it in posts {
      tab.focus(piece(it.name))
      expect are_all_apart(tab) and names_shown(tab).has(it.name)
    }
  }
}

// They all stand in one place in the saw's lane, and come in the plan in the wrong order.
test "where labels can't all fit, the picked thing's is kept, then machines', then blockers'" {
  low = List.filled_by(6, i => Item { ..post(i + 2, "Low {i}", 170, 43), height: 20 * inch })
  tall = List.filled_by(6, i => post(i + 10, "Tall {i}", 170, 43))
  small = Item { ..usual(20, :planer, 170, 43), length: 6 * inch, width: 6 * inch }
  tab = open_with(garage_with(240, 96, [usual(1, :table_saw, 105, 26)] + low + tall + [small]))
  expect names_shown(tab) == ["Table saw", "Tall 0", "Tall 1", "Planer"]
  tab.focus(piece("Low 5"))
  expect names_shown(tab) == ["Table saw", "Low 5", "Tall 0", "Planer"]
}

test "no labels or signs overlap, however things and doors are crowded" {
  set_time_limit(120s)
  var draw = random.new(each(0..3))
  tab = open_still()
  for _ in 0..5 {
    things = List.filled_by(2 + draw.below(30), i => Item {
      ..usual(i + 1, Kind.all[draw.below(Kind.all.size)], draw.below(120), draw.below(120)),
      name: odd_names[draw.below(odd_names.size)],
      heading: Heading.all[draw.below(4)],
      off_floor: draw.below(2) * draw.below(90) * inch,
    })

    var shop = garage_with(100 + draw.below(490), 100 + draw.below(490), things)
    for id in 100..108 {
      door = Door(id, DoorKind.all[draw.below(3)], Wall.all[draw.below(4)])
      shop.put_door(Door { ..door, offset: draw.below(60) * inch })
    }

    tab.store(:local, "workshop", json.encode(shop))
    picked = shop.items[draw.below(shop.items.size)]
    tab.focus(piece(picked.name))
    for (width, height) in screens {
      tab.resize(width, height)
      expect are_all_apart(tab) and names_shown(tab).has(picked.name.trim())
    }
  }
}
