// The sunny terraces that every picture stands in front of. The ground begins at y = 320.

pub view Scenery(label: Str, children: view()) {
  <svg
    class="scene"
    viewBox="0 0 480 400"
    role="img"
    aria-label={label}
    stroke-linecap="round"
    stroke-linejoin="round"
  >
    <linearGradient id="sky" x2="0" y2="1">
      <stop offset="0" stop-color="#93d8f2"/>
      <stop offset="0.62" stop-color="#fff4c9"/>
    </linearGradient>
    <rect width="480" height="400" fill="url(#sky)"/>
    <Sun/>
    <g class="clouds" fill="white" opacity="0.9">
      <path d="M38 84a16 16 0 0 1 6-31 24 24 0 0 1 45-6 19 19 0 0 1 15 37z"/>
      <path d="M282 46a10 10 0 0 1 3-20 15 15 0 0 1 28-3 12 12 0 0 1 9 23z"/>
    </g>
    <Terraces/>
    <path d="M0 326q240-22 480 0v74H0z" fill="#f0d596"/>
    <Seedling x={26} y={362}/>
    <Seedling x={452} y={376}/>
    children()
  </svg>
}

view Sun() {
  <g transform="translate(410 68)">
    <circle r="64" fill="#fff3b0" opacity="0.45"/>
    <g class="rays" stroke="#ffb92e" stroke-width="6">
      for ray in 0..12 { <path d="M0-43v-11" transform="rotate({ray * 30})"/> }
    </g>
    <circle r="34" fill="#ffd447"/>
    <circle cx="-20" cy="7" r="5.5" fill="#ffa45c"/>
    <circle cx="20" cy="7" r="5.5" fill="#ffa45c"/>
    <path
      d="M-17-4q5-7 10 0M7-4q5-7 10 0M-9 9q9 10 18 0"
      fill="none"
      stroke="#7a4a12"
      stroke-width="3"
    />
  </g>
}

view Terraces() {
  <path d="M0 200q70-90 160-30t180-8 140 18v160H0z" fill="#b4dcc0"/>
  <g stroke="#eaf8cf" stroke-width="3">
    <path d="M-5 222q110-42 240-4t250-14v140H-5z" fill="#b0dc82"/>
    <path d="M-5 254q130-34 250-2t240-12v110H-5z" fill="#94cd6a"/>
    <path d="M-5 288q120-26 245-2t245-10v80H-5z" fill="#78bb58"/>
  </g>
}

view Seedling(x: Int, y: Int) {
  <path
    d="M0 0q-1-20-13-30M0 0q-1-24 3-40M0 0q4-18 15-25"
    transform="translate({x} {y})"
    fill="none"
    stroke="#4c9a3f"
    stroke-width="4"
  />
}

pub view Shadow(half_width: Int) {
  <ellipse cx="240" cy="374" rx={half_width} ry="14" fill="#8a6420" opacity="0.25"/>
}
