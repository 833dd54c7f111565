// A field for the name of an item or a door.
import unicode
import ../rules/item { Name }
import ../rules/naming { is_among, looks_blank }
import ../state/workshop

pub view NameField(id: Int, name: Str, on.set: Name) {
  var problem: Text? = none

  fn enter(typed: Str) {
    trimmed = unicode.trim(typed)
    @problem = none
    if looks_blank(trimmed) {
      @problem = "It needs a name."
    } else if is_among(trimmed, workshop.saved.names(but_item: id, but_door: id)) {
      @problem = "Something else is called “{trimmed}”."
    } else if Name.of(trimmed) is some(valid) {
      on.set(valid)
    } else {
      @problem = "That name is too long."
    }
  }

  <div class="name-field">
    <label>
      "Name" <input id="picked-name" autocomplete="off" value={name} on.change={enter(value)}/>
    </label>
    if @problem is some(message) { <small class="danger" role="alert">{message}</small> }
  </div>
}
