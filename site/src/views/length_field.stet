// A field for a length, which takes any way of writing one and says what's wrong with the rest.
import ../rules/matching { Measure, Surface, with_height }
import ../state/settings
import ../state/workshop

// What's made of the text in a field.
pub type Entry = length(Int) | complaint(Text)

// `on.set` is only sent a length that the measure allows. Anything else leaves the old one in
// place. `on.type` hears each key.
pub view LengthField(label: Str, length: Int, measure: Measure, on.set: Int, on.type: Entry) {
  var refused: (Text, Int)? = none
  var is_typed_in = false

  fn read(typed: Str) -> Entry {
    if measure.read(typed, settings.units) is some(meant) { return :length(meant) }
    :complaint(complaint_about(typed))
  }

  fn complaint_about(typed: Str) -> Text {
    advice = "Enter {settings.units.range(measure.least, measure.most)}."
    if typed.is_blank() { advice } else { "“{typed.first_bytes(20)}” won’t do. {advice}" }
  }

  fn enter(typed: Str) {
    @is_typed_in = false
    if read(typed) is :length(entered) {
      @refused = none
      on.set(entered)
    } else {
      @refused = (typed, length)
    }
  }

  // The browser reports no change for the figure that's already shown.
  fn enter_again(typed: Str) {
    is_as_shown = typed == settings.units.number(length)
    if is_as_shown and measure.is_read_again(length, settings.units, @is_typed_in) { enter(typed) }
  }

  <div class="length-field">
    <label>
      {label}
      <span
        class="input"
        on.input={
          @is_typed_in = true
          on.type(read(value))
        }
      >
        <input
          aria-label={label}
          autocomplete="off"
          value={settings.units.number(length)}
          on.change={enter(value)}
          on.keydown.enter={enter_again(value)}
          on.blur={
            if @is_typed_in { enter_again(value) }
            @is_typed_in = false
          }
        />
        <span class="muted">{settings.units.field_unit}</span>
      </span>
    </label>
    // The complaint goes away once the length has been changed in any other way.
    if @refused is some((typed, kept)) and kept == length {
      <small class="danger" role="alert">{complaint_about(typed)}</small>
    }
  </div>
}

pub view SurfaceField(label: Str, surface: Surface) {
  <LengthField
    label={label}
    length={surface.height()}
    measure={Measure.height(surface, workshop.saved)}
    on.set={workshop.change(shop => shop = with_height(shop, surface, value))}
  />
}
