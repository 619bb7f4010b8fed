// Grains of rice, small and large.

pub const outline: Literal = "#5b3a17"
const husk: Literal = "#ffd05a"

// A grain that's about 26 units long. It glides when it's given a new place.
pub view SmallGrain(x: Int, y: Int, tilt: Int, is_empty: Bool = false) {
  <g
    class="small-grain"
    class.hollow={is_empty}
    style.transform="translate({x}px, {y}px) rotate({tilt}deg)"
  >
    <path
      d="M0-13C8-8 8 8 0 13-8 8-8-8 0-13z"
      fill={if is_empty { "#f3ecd9" } else { husk }}
      stroke={outline}
      stroke-width="1.6"
    />
    <path d="M0-7q2 7 0 14" fill="none" stroke="#d79a28" stroke-width="1.2"/>
  </g>
}
