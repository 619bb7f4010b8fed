// The picture of the count, with one grain on a tray for each in the sample.
import ./grains { BigGrain, SmallGrain, outline }
import ./scenery { Scenery }

// The room that a grain takes up, and the width of the tray's floor that they're scaled to fit.
const cell = 36
const floor_width = 264.0

pub view Tray(grains: Int, sprouted: Int, is_ready: Bool) {
  live columns = F64(grains).sqrt().ceil().to_int_clamped(1, 20)
  live spare_rows = @columns - grains.ceil_div(@columns)

  <Scenery label="A tray of {grains} grains, with {sprouted} sprouted">
    <rect
      x="36"
      y="76"
      width="304"
      height="304"
      rx="24"
      fill="#c98b4a"
      stroke={outline}
      stroke-width="4"
    />
    <rect
      x="48"
      y="88"
      width="280"
      height="280"
      rx="14"
      fill="#35507e"
      stroke={outline}
      stroke-width="3"
    />
    <g transform="translate(56 96) scale({floor_width / F64(@columns * cell)}) translate(18 {21 + @spare_rows * cell / 2})">
      for i in 0..grains {
        <Seed
          x={i % @columns * cell}
          y={i / @columns * cell}
          tilt={i * 37 % 50 - 10}
          has_sprouted={i < sprouted}
        />
      }
    </g>
    <g transform="translate(408 310) scale(0.58)">
      <BigGrain swollen={100} mood={if is_ready { :overjoyed } else { :happy }}>
        if is_ready {
          <path
            class="first-leaves"
            d="M0-104C-8-150-30-170-62-176-56-140-36-120 0-104 6-160 26-190 60-204 62-160 40-124 0-104z"
            fill="#63bd4a"
          />
        }
      </BigGrain>
    </g>
  </Scenery>
}

view Seed(x: Int, y: Int, tilt: Int, has_sprouted: Bool) {
  <g transform="translate({x} {y}) rotate({tilt})" opacity={if has_sprouted { 1.0 } else { 0.6 }}>
    if has_sprouted {
      <path class="shoot" d="M0-10q-1-7 5-9" fill="none" stroke="#d8ffb0" stroke-width="4.5"/>
    }
    <SmallGrain x={0} y={0} tilt={0}/>
  </g>
}
