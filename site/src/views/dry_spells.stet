// When the seed has been out of the water, with a pencil to correct each time.
import icons { Icon }
import widgets/dialog
import ../calendar
import ../rules/batch { Entry }
import ../rules/soak { DrySpell, Soak }
import ../rules/units { Minute }
import ../state

pub view DrySpells(soak: Soak) {
  var correcting_drain: Minute? = none
  var correcting_spell: DrySpell? = none

  if soak.is_drained() or not soak.dry_spells.is_empty() {
    <ul id="dry-spells" class="list">
      if soak.drained_at is some(at) {
        <Line title="Drained" pencil="Correct the draining" on.correct={@correcting_drain = at}>
          {calendar.date_and_time(at)}
        </Line>
      }
      for i, spell in soak.dry_spells.sorted_by(it => -it.from) key i {
        times = "{calendar.date_and_time(spell.from)} to {calendar.date_and_time(spell.to)}"
        <Line
          title="Out of the water"
          pencil="Correct the spell from {times}"
          on.correct={@correcting_spell = spell}
        >
          {times}
        </Line>
      }
    </ul>
  }

  // A dialog outlasts its line, so that she's told if another tab has changed that.
  if @correcting_drain is some(wrong) {
    <DrainCorrection wrong={wrong} on.close={@correcting_drain = none}/>
  }

  if @correcting_spell is some(wrong) {
    <SpellCorrection soak={soak} wrong={wrong} on.close={@correcting_spell = none}/>
  }
}

view Line(title: Str, pencil: Str, on.correct, children: view()) {
  <li>
    <div><strong>{title}</strong><small>children()</small></div>
    <button class="icon ghost" aria-label={pencil} on.click={on.correct()}>
      <Icon name={icons.pencil}/>
    </button>
  </li>
}

view DrainCorrection(wrong: Minute, on.close) {
  var drained: Moment? = calendar.moment_of(wrong)

  fn entry() -> Entry? {
    :correct_drain(wrong, try calendar.minute_of(try @drained), state.now)
  }

  <Correction title="Correct the draining" entry={entry()} on.close={on.close()}>
    <TimeField label="Drained" id="drained-at" time={edit @drained}/>
  </Correction>
}

view SpellCorrection(soak: Soak, wrong: DrySpell, on.close) {
  var drained: Moment? = calendar.moment_of(wrong.from)
  var put_back: Moment? = calendar.moment_of(wrong.to)

  fn entry() -> Entry? {
    from = try calendar.minute_of(try @drained)
    to = try calendar.minute_of(try @put_back)
    :correct_spell(wrong, DrySpell { from, to }, state.now)
  }

  fn remove() {
    state.enter_with_undo(
      :remove_spell(wrong),
      "Spell removed.",
      :enter(:restore_spell(wrong, soak)),
    )
    on.close()
  }

  <Correction title="Correct a spell out of the water" entry={entry()} on.close={on.close()}>
    <TimeField label="Drained" id="drained-at" time={edit @drained}/>
    <TimeField label="Put back" id="put-back-at" time={edit @put_back}/>
    view more_buttons() {
      <button type="button" class="ghost danger" on.click={remove()}>"Remove"</button>
    }
  </Correction>
}

view TimeField(label: Str, edit time: Moment?, ...input) {
  <label>{label} <input type="datetime-local" required value={edit @time} .../></label>
}

// `entry` is what the fields would enter, or none while one of them has no time that can be kept.
view Correction(title: Str, entry: Entry?, on.close, children: view(), more_buttons: view()) {
  var problem = ""

  fn save() {
    correction = entry else {
      @problem = "Check the date and time. It has to be between the soak's start and now."
      return
    }

    state.enter(correction) catch refusal {
      @problem = refusal.reason()
      return
    }

    on.close()
  }

  <dialog.Dialog aria-label={title} on.close={on.close()}>
    <h2>{title}</h2>
    <form on.submit={save()} on.input={@problem = ""}>
      children()
      if @problem != "" { <p class="problem" role="alert">{@problem}</p> }
      <div class="buttons">
        <button class="primary">"Save correction"</button>
        <button type="button" on.click={on.close()}>"Cancel"</button>
        more_buttons()
      </div>
    </form>
  </dialog.Dialog>
}
