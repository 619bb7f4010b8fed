// Grains of rice, small and large.

pub const outline: Literal = "#5b3a17"
const husk: Literal = "#ffd05a"

// A grain that's about 26 units long. It glides when it's given a new place.
pub view SmallGrain(x: Int, y: Int, tilt: Int, is_empty: Bool = false) {
  <g
    class="small-grain"
    class.hollow={is_empty}
    style.transform="translate({x}px, {y}px) rotate({tilt}deg)"
  >
    <path
      d="M0-13C8-8 8 8 0 13-8 8-8-8 0-13z"
      fill={if is_empty { "#f3ecd9" } else { husk }}
      stroke={outline}
      stroke-width="1.6"
    />
    <path d="M0-7q2 7 0 14" fill="none" stroke="#d79a28" stroke-width="1.2"/>
  </g>
}

pub table Mood | description: Str {
  asleep       | "asleep"
  chilly       | "wrapped in a scarf"
  happy        | "smiling"
  flustered    | "too hot"
  overjoyed    | "beaming"
}

// The big grain, centered on the origin. It's slim at 0% swollen, and 220 units tall at 100%.
// Its children are drawn behind it, and sway with it.
pub view BigGrain(swollen: Int, mood: Mood, children: view()) {
  live share = F64(swollen) / 100.0
  live width = 0.5 + 0.5 * @share
  live height = 0.74 + 0.26 * @share

  <g class="big-grain" stroke={outline} stroke-width="4">
    children()
    <g class="swelling body" style.transform="scale({@width}, {@height})">
      <path
        d={
          if mood == :overjoyed {
            "M-72 6q-26-8-32-40M72 6q26-8 32-40"
          } else {
            "M-72 14q-22 6-26 26M72 14q22 6 26 26"
          }
        }
        fill="none"
        stroke-width="6"
      />
      <path
        d="M0-112C40-96 76-56 76 4S40 102 0 108C-40 102-76 64-76 4S-40-96 0-112z"
        fill={husk}
        stroke-width="5"
      />
      <path
        d="M14-100C50-78 73-46 73 4S40 99 4 105C44 84 60 48 60 2S44-72 14-100z"
        fill="#f3b032"
        stroke="none"
      />
      <path
        d="M0-100v44M-14-92q-12 18-17 40M14-92q12 18 17 40M0 96V72M-16 90q-7-9-11-22M16 90q7-9 11-22"
        fill="none"
        stroke="#e2a22a"
        stroke-width="3"
      />
      <path d="M-58-22q4-24 16-42" fill="none" stroke="#fff3c4" stroke-width="8"/>
      <path
        d="M0 112q-26-4-34-26Q-10 88 0 104 10 88 34 86 26 108 0 112z"
        fill="#cfd66a"
        stroke-width="3"
      />
      if mood == :chilly {
        <path
          d="M-72 42q72 22 144 0l-8 22q-10 4-20 6l6 34-26 4-4-35q-44 5-84-9z"
          fill="#e8603c"
          stroke-width="3"
        />
      }
    </g>
    <g class="swelling" style.transform="scale({0.62 + 0.38 * @share})"><Face mood={mood}/></g>
  </g>
}

view Face(mood: Mood) {
  <path
    d="M-43 14h4M39 14h4"
    stroke={if mood == :flustered { "#f2603c" } else { "#ff9d76" }}
    stroke-width="16"
  />
  match mood {
    :asleep => <path d="M-34-8q9 10 18 0M16-8q9 10 18 0" fill="none"/>
    :overjoyed => <path d="M-35-4q10-16 20 0M15-4q10-16 20 0" fill="none" stroke-width="5"/>
    :flustered => <path d="m-32-16 14 8-14 8M32-16 18-8l14 8" fill="none"/>
    :chilly | :happy => <g class="eyes">
      <path d="M-24-11v5M24-11v5" stroke-width="15"/>
      <path d="M-26-13h.1M22-13h.1" stroke="white" stroke-width="5.5"/>
    </g>
  }
  match mood {
    :asleep | :chilly => <path d="M-10 18q10 9 20 0" fill="none"/>
    :flustered => <ellipse cy="24" rx="8" ry="10" fill="#a83c26"/>
    :happy | :overjoyed => <g>
      <path d="M-17 14h34a17 20 0 0 1-34 0z" fill="#a83c26"/>
      <ellipse cy="27" rx="9" ry="5" fill="#ff9d8a" stroke="none"/>
    </g>
  }
}
