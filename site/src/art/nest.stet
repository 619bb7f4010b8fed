// The picture of sprouting, with the grain tucked up in its cloth.
import ./grains { BigGrain, outline }
import ./scenery { Scenery, Shadow }

// `grown` is how much of the sprouting time has passed, from 0 to 100.
pub view Nest(grown: Int, is_wrapped: Bool, is_warm: Bool) {
  <Scenery label="A plump grain in a basket, with its sprout {grown}% grown">
    <Shadow half_width={140}/>
    if is_wrapped {
      <path
        d="M112 306q10-70 56-84h144q46 14 56 84z"
        fill="#4f7fc0"
        stroke={outline}
        stroke-width="4"
      />
    }
    <g transform="translate(240 224)">
      <BigGrain swollen={100} mood={if grown == 100 { :overjoyed } else { :asleep }}>
        <g class="shoot" style.transform="translateY(-104px) scale({0.15 + F64(grown) / 118.0})">
          <path d="M-12 8C-18-30-4-58 22-72 22-44 12-24 12 8z" fill="#e6f7bd"/>
          <path d="M0-12q0-22 10-40" fill="none" stroke="#a5d46f"/>
        </g>
      </BigGrain>
    </g>
    if is_wrapped { <Cloth/> }
    if is_warm {
      <path
        class="steam"
        d="M84 270q-12-15 0-30t0-30M108 226q-12-15 0-30t0-30M396 270q12-15 0-30t0-30M372 226q12-15 0-30t0-30"
        fill="none"
        stroke="white"
        stroke-width="7"
      />
    }
    <g stroke={outline} stroke-width="4">
      <path d="m106 316 18 58h232l18-58z" fill="#e0ae62"/>
      <path
        d="M122 348h236M160 326l4 42M200 326l2 42M240 326v42M280 326l-2 42M320 326l-4 42"
        stroke="#b98238"
        stroke-width="3"
      />
      <rect x="96" y="304" width="288" height="18" rx="9" fill="#f2cb86"/>
    </g>
  </Scenery>
}

view Cloth() {
  <g stroke={outline} stroke-width="4">
    <path d="M366 306q-6-40-28-60-50 34-150 32v28z" fill="#6595d4"/>
    <path d="M114 306q6-40 28-60 70 44 160 60z" fill="#7aa8e2"/>
    <path
      d="M146 272h.1M140 294h.1M172 288h.1M206 294h.1M296 284h.1M330 270h.1M338 294h.1"
      stroke="white"
      stroke-width="7"
    />
  </g>
}
