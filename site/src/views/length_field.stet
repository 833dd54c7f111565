// A field for a length, which takes any way of writing one and says what's wrong with the rest.
import ../rules/item { greatest_height, largest_extent, smallest_extent }
import ../state/settings

// `on.set` is only sent a length from `least` to `most`. Anything else leaves the old one in place.
// `like` has the lengths that this one may be meant to match exactly.
pub view LengthField(
  label: Str,
  length: Int,
  least: Int,
  most: Int,
  like: [Int] = [],
  on.set: Int,
) {
  var refused: (Text, Int)? = none

  fn enter(typed: Str) {
    if settings.units.read(typed) is some(entered) and least <= entered <= most {
      @refused = none
      on.set(settings.units.meant(entered, like.filter(other => least <= other <= most)))
    } else {
      @refused = (typed.first_bytes(20), length)
    }
  }

  <div class="length-field">
    <label>
      {label}
      <span class="input">
        <input
          aria-label={label}
          autocomplete="off"
          value={settings.units.number(length)}
          on.change={enter(value)}
        />
        <span class="muted">{settings.units.field_unit}</span>
      </span>
    </label>
    // The complaint goes away once the length has been changed in any other way.
    if @refused is some((typed, kept)) and kept == length {
      <small class="danger" role="alert">
        if not typed.is_blank() { "“{typed}” won’t do. " }
        "Enter {settings.units.range(least, most)}."
      </small>
    }
  </div>
}

pub view ExtentField(label: Str, length: Int, like: [Int] = [], on.set: Int) {
  <LengthField
    label={label}
    length={length}
    least={smallest_extent}
    most={largest_extent}
    like={like}
    on.set={on.set(value)}
  />
}

pub view HeightField(label: Str, length: Int, like: [Int] = [], on.set: Int) {
  <LengthField
    label={label}
    length={length}
    least={0}
    most={greatest_height}
    like={like}
    on.set={on.set(value)}
  />
}
