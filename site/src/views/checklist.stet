import ../rules/steps { Chore, Step }
import ../state

table how_to(chore: Chore) -> Str {
  :mix_brine => "Dissolve about 2 kg of salt in 10 liters, until a fresh egg floats. For sticky rice, use 1.2 kg and no egg."
  :stir_in   => "Pour it in and stir well. Full grains sink, and empty ones bob to the top."
  :skim      => "Scoop them out with a sieve. They have too little in them to feed a seedling."
  :lift_out  => "These are your seed. Don't leave them standing in the salt water."
  :wash      => "Stir them under clean water, three times or more. Salt that's left on holds back the sprouts."
  :bag       => "Fill a mesh bag only halfway, so that water reaches every grain as it swells."
  :wrap      => "Keep it moist but not dripping, since the seed needs air now."
  :keep_warm => "About 30 °C is best, and over 40 °C can kill it. Turn and sprinkle it morning and evening."
}

pub view Checklist(step: Step) {
  <ul class="checklist">
    for chore in step.chores() {
      <li>
        <label class="tick">
          <input
            type="checkbox"
            aria-label={chore.title}
            aria-describedby="how-{chore.name}"
            checked={state.batch.ticked.has(chore)}
            on.change={state.enter_or_warn(if checked { :tick(chore) } else { :untick(chore) })}
          />
          <strong>{chore.title}</strong>
          <span id="how-{chore.name}">{how_to(chore)}</span>
        </label>
      </li>
    }
  </ul>
}
