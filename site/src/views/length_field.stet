// A field for a length, which takes any way of writing one and says what's wrong with the rest.
import ../rules/item { greatest_height, largest_extent, smallest_extent }
import ../state/settings

// The kind of length in a field, which decides what a typed figure is taken to mean.
pub type Measure = size | position | widest_board | board_width

// What's made of the text in a field.
pub type Entry = length(Int) | complaint(Text)

// `on.set` is only sent a length from `least` to `most`. Anything else leaves the old one in place.
// `like` has the lengths that this one may be meant to match exactly. `on.type` hears each key.
pub view LengthField(
  label: Str,
  length: Int,
  least: Int,
  most: Int,
  like: [Int] = [],
  measure: Measure = :size,
  on.set: Int,
  on.type: Entry,
) {
  var refused: (Text, Int)? = none
  var is_typed_in = false

  fn read(typed: Str) -> Entry {
    if settings.units.read(typed) is some(entered) and least <= entered <= most {
      others = like.filter(other => least <= other <= most)
      return :length(match measure {
        :size | :position => settings.units.meant(entered, others)
        :widest_board => settings.units.meant_as_limit(entered, others)
        :board_width => settings.units.meant_as_width(entered, others)
      })
    }

    :complaint(complaint_about(typed))
  }

  fn complaint_about(typed: Str) -> Text {
    advice = "Enter {settings.units.range(least, most)}."
    if typed.is_blank() { advice } else { "“{typed.first_bytes(20)}” won’t do. {advice}" }
  }

  fn enter(typed: Str) {
    @is_typed_in = false
    if read(typed) is :length(entered) {
      @refused = none
      on.set(entered)
    } else {
      @refused = (typed, length)
    }
  }

  // The browser reports no change for the figure that's already shown, but the length behind it may
  // be a hair off one that it's meant to match, or off the position that Roll out gave.
  fn enter_again(typed: Str) {
    shown = settings.units.as_shown(length)
    has_match = like.any(other => settings.units.as_shown(other) == shown)
    is_meant = has_match or (measure == :position and @is_typed_in)
    if is_meant and typed == settings.units.number(length) { enter(typed) }
  }

  <div class="length-field">
    <label>
      {label}
      <span
        class="input"
        on.input={
          @is_typed_in = true
          on.type(read(value))
        }
      >
        <input
          aria-label={label}
          autocomplete="off"
          value={settings.units.number(length)}
          on.change={enter(value)}
          on.keydown.enter={enter_again(value)}
          on.blur={
            if @is_typed_in { enter_again(value) }
            @is_typed_in = false
          }
        />
        <span class="muted">{settings.units.field_unit}</span>
      </span>
    </label>
    // The complaint goes away once the length has been changed in any other way.
    if @refused is some((typed, kept)) and kept == length {
      <small class="danger" role="alert">{complaint_about(typed)}</small>
    }
  </div>
}

pub view ExtentField(label: Str, length: Int, on.set: Int) {
  <LengthField
    label={label}
    length={length}
    least={smallest_extent}
    most={largest_extent}
    on.set={on.set(value)}
  />
}

pub view HeightField(label: Str, length: Int, like: [Int] = [], on.set: Int) {
  <LengthField
    label={label}
    length={length}
    least={0}
    most={greatest_height}
    like={like}
    on.set={on.set(value)}
  />
}
