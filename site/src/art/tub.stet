// The picture of the soak, in which the tub is cut away to show the grain.
import ../rules/units { Degrees }
import ./grains { BigGrain, Mood, outline }
import ./scenery { Scenery, Shadow }

// `celsius` is none when there's no water in the tub. The water clouds over as `staleness`
// nears 100.
pub view Tub(swollen: Int, mood: Mood, celsius: Degrees?, staleness: Int) {
  <Scenery label="A big grain in a tub, {swollen}% swollen and {mood.description}">
    <Shadow half_width={172}/>
    <path d="M74 170h332l-24 198H98z" fill="#dcab69"/>
    <path
      d="m128 170 16 198m40-198 8 198m48-198v198m56-198-8 198m64-198-16 198"
      stroke="#bf8a48"
      stroke-width="3"
    />
    <path d="M74 170h332" stroke={outline} stroke-width="4"/>
    if celsius is not none { <Water staleness={staleness}/> }
    <g transform="translate(240 {if celsius is none { 278 - swollen * 28 / 100 } else { 236 }})">
      <BigGrain swollen={swollen} mood={mood}/>
    </g>
    if celsius is some(temperature) {
      <Bubbles count={min(2 + temperature.units / 25, 14)}/>
      <Thermometer celsius={temperature}/>
    }
    <g stroke={outline} stroke-width="4">
      <path d="M62 162h20l23 196h270l23-196h20l-26 214H88z" fill="#b9773a"/>
      <path
        d="m63 206 28-3 2 14-28 3zM76 318l28-3 2 14-28 3zM417 206l-28-3-2 14 28 3zM404 318l-28-3-2 14 28 3z"
        fill="#8fae5a"
        stroke-width="3"
      />
    </g>
  </Scenery>
}

view Water(staleness: Int) {
  shape = "M80 194q20-12 40 0t40 0 40 0 40 0 40 0 40 0 40 0 40 0l-20 170H100z"

  <path d={shape} fill="#74cdee" opacity="0.95"/>
  <path class="murk" d={shape} fill="#a9bf8a" opacity={F64(staleness) / 125.0}/>
}

// They rise on both sides of the grain, and there are more in warmer water.
view Bubbles(count: Int) {
  for i in 0..count {
    <circle
      class="bubble"
      cx={if i % 2 == 0 { 326 + i * 11 % 40 } else { 118 + i * 17 % 40 }}
      cy="346"
      r={4 + i * 5 % 4}
      style.animation-delay="{-i * 1370}ms"
    />
  }
}

view Thermometer(celsius: Degrees) {
  <g transform="translate(124 262) rotate(-7)">
    <path
      d="M-9-12v-128a9 9 0 0 1 18 0v128a15 15 0 1 1-18 0z"
      fill="white"
      stroke={outline}
      stroke-width="3"
    />
    <path d="M0 0v-{20 + celsius.units / 4}" stroke="#e8492c" stroke-width="7"/>
    <circle r="9" fill="#e8492c"/>
    <path d="M4-45h4M4-70h4M4-95h4M4-120h4" stroke={outline} stroke-width="2"/>
    <rect
      x="-46"
      y="-176"
      width="92"
      height="34"
      rx="17"
      fill="white"
      stroke={outline}
      stroke-width="3"
    />
    <text
      class="thermometer"
      y="-152"
      text-anchor="middle"
      font-size="19"
      font-weight="700"
      fill={outline}
    >
      "{celsius} °C"
    </text>
  </g>
}
