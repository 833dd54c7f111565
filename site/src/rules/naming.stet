// Keeps names apart, so that a list of things to move can't be read in two ways.
import unicode
import ./item { Name }
import ./shop { Shop }

// Whether something other than the item or the door with this id already has the name.
pub fn is_taken(shop: Shop, name: Str, id: Int) -> Bool {
  wanted = unicode.name_key(name)
  shop.items.any(item => item.id != id and unicode.name_key(item.name) == wanted)
    or shop.garage.doors.any(door => door.id != id and unicode.name_key(door.name) == wanted)
}

// Such as "Cart", or "Cart 2" if there's a cart already.
pub fn free_name(shop: Shop, label: Name) -> Name {
  id = shop.free_id()
  var name = copy label, number = 1
  while is_taken(shop, name, id) {
    number += 1
    name = "{label.first_bytes(50)} {number}"
  }

  name
}
