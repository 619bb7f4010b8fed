// When the seed has been out of the water, with a pencil to correct each time.
import icons { Icon }
import widgets/dialog
import ../calendar
import ../rules/batch { Entry }
import ../rules/soak { Soak }
import ../rules/units { Minute }
import ../state

pub view DrySpells(soak: Soak) {
  var correcting_drain: Minute? = none

  if soak.drained_at is some(at) {
    <ul id="dry-spells" class="list">
      <Line title="Drained" pencil="Correct the draining" on.correct={@correcting_drain = at}>
        {calendar.date_and_time(at)}
      </Line>
    </ul>
  }

  // A dialog outlasts its line, so that she's told if another tab has changed that.
  if @correcting_drain is some(wrong) {
    <DrainCorrection wrong={wrong} on.close={@correcting_drain = none}/>
  }
}

view Line(title: Str, pencil: Str, on.correct, children: view()) {
  <li>
    <div><strong>{title}</strong><small>children()</small></div>
    <button class="icon ghost" aria-label={pencil} on.click={on.correct()}>
      <Icon name={icons.pencil}/>
    </button>
  </li>
}

view DrainCorrection(wrong: Minute, on.close) {
  var drained: Moment? = calendar.moment_of(wrong)

  fn entry() -> Entry? {
    :correct_drain(wrong, try calendar.minute_of(try @drained), state.now)
  }

  <Correction title="Correct the draining" entry={entry()} on.close={on.close()}>
    <TimeField label="Drained" id="drained-at" time={edit @drained}/>
  </Correction>
}

view TimeField(label: Str, edit time: Moment?, ...input) {
  <label>{label} <input type="datetime-local" required value={edit @time} .../></label>
}

// `entry` is what the fields would enter, or none while one of them has no time that can be kept.
view Correction(title: Str, entry: Entry?, on.close, children: view()) {
  var problem = ""

  fn save() {
    correction = entry else {
      @problem = "Check the date and time. It has to be between the soak's start and now."
      return
    }

    state.enter(correction) catch refusal {
      @problem = refusal.reason
      return
    }

    on.close()
  }

  <dialog.Dialog aria-label={title} on.close={on.close()}>
    <h2>{title}</h2>
    <form on.submit={save()} on.input={@problem = ""}>
      children()
      if @problem != "" { <p class="problem" role="alert">{@problem}</p> }
      <div class="buttons">
        <button class="primary">"Save correction"</button>
        <button type="button" on.click={on.close()}>"Cancel"</button>
      </div>
    </form>
  </dialog.Dialog>
}
