// The field for the sowing day, which only ever takes a day that she chose.
//
// The browser reports a change at each key, and typing "31" passes through the 3rd. So what's typed
// waits until she leaves the field or presses Enter, and only a pick from the calendar doesn't.
import browser
import widgets/toasts
import ../state

// `children` go between the label and the field.
pub view SowingDayField(children: view(), ...form) {
  live chosen = state.batch.sowing_day

  // It's none both for an empty field and for one that has no real date.
  var shown = @chosen

  // A change that comes while a key is down was typed, and any other is from the calendar.
  var is_typing = false

  task follow_chosen {
    restart on @chosen

    @shown = @chosen
  }

  // Takes the day in the field, clears hers if the field is empty, or else puts hers back.
  fn settle() {
    field = document.get_element_by_id("sowing-day")?.as<HTMLInputElement>()
      else panic("the field is drawn")

    // Half a date has the value "" too, and only `bad_input` tells it from an empty field.
    is_empty = field.value == "" and not field.validity.bad_input
    if @shown is none and not is_empty {
      toasts.show(
        "That isn't a real date in full, so your sowing day wasn't changed.",
        kind: :warning,
      )

      // If she had no day, `shown` stays none, so nothing else would wipe the digits that she
      // typed.
      field.value = ""
    } else if @shown != @chosen {
      state.enter_or_warn(:plan_sowing(@shown))
    }

    @shown = @chosen
  }

  fn hear_key(key: Str, has_alt: Bool) {
    // These keys open the calendar, which then hears them being let go.
    @is_typing = not (has_alt or key is " " | "Enter" | "F4")
    if key == "Enter" { settle() }
  }

  action leave() {
    restart if running

    @is_typing = false

    // New advice can have more lines, which would move a button out from under her click.
    if document.query_selector(":active") is not none {
      await Window.wait_for(["pointerup", "mouseup", "pointercancel"])
    }

    settle()
  }

  // A field with no form would get a second notice, from the page's runtime.
  <form novalidate on.submit={settle()} ...>
    <label for="sowing-day">"Sowing day"</label>
    children()
    <input
      id="sowing-day"
      type="date"
      max="9999-12-31"
      value={edit @shown}
      on.keydown={hear_key(event.key, event.alt)}
      on.keyup={@is_typing = false}
      on.change={if not @is_typing { settle() }}
      on.blur={leave()}
    />
  </form>
}
