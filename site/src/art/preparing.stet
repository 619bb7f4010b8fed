// The pictures for floating and rinsing. Each chore that's ticked off changes its picture.
import ../rules/steps { Chore }
import ./grains { BigGrain, SmallGrain, outline }
import ./scenery { Scenery, Shadow }

// Grains wait up here, out of sight, to be poured in.
const above_the_sky = -30

pub view BrineJar(ticked: [Chore]) {
  live is_poured = ticked.has(:stir_in)
  live has_floaters = @is_poured and not ticked.has(:skim)

  <Scenery label="A jar of salt water, where an egg and the empty grains float, and full grains sink">
    <Shadow half_width={130}/>
    <path d="M130 112v232q0 30 30 30h160q30 0 30-30V112z" fill="white" opacity="0.6"/>
    <path d="M130 168q27-10 55 0t55 0 55 0 55 0v176q0 30-30 30H160q-30 0-30-30z" fill="#8fd6ee"/>
    <Egg is_floating={ticked.has(:mix_brine)}/>
    for i in 0..26 {
      <SmallGrain
        x={156 + i * 47 % 170}
        y={if @is_poured { 360 - i / 9 * 12 } else { above_the_sky }}
        tilt={50 + i * 37 % 80}
      />
    }
    for i in 0..5 {
      <SmallGrain
        x={150 + i * 22}
        y={if @has_floaters { 165 + i % 2 * 5 } else { above_the_sky }}
        tilt={65 + i * 31 % 50}
        is_empty={true}
      />
    }
    <path d="M146 200v90m0 14v6" stroke="white" stroke-width="7" opacity="0.6"/>
    <path
      d="M130 112v232q0 30 30 30h160q30 0 30-30V112"
      fill="none"
      stroke={outline}
      stroke-width="4"
    />
    <rect
      x="120"
      y="100"
      width="240"
      height="14"
      rx="7"
      fill="#f1fbff"
      stroke={outline}
      stroke-width="4"
    />
    <g transform="translate(74 232) scale(0.68)"><BigGrain swollen={15} mood={:happy}/></g>
    <Sack x={76} name="SEED" color="#e3b56b"/>
    <Sack x={402} name="SALT" color="#fffdf5"/>
  </Scenery>
}

view Egg(is_floating: Bool) {
  <g class="egg" class.floating={is_floating}>
    <path
      d="M0-38C20-38 30-8 30 8a30 29 0 0 1-60 0C-30-8-20-38 0-38z"
      fill="#fff3e0"
      stroke={outline}
      stroke-width="3"
    />
    <path d="M-10 0v3M10 0v3M-6 12q6 7 12 0" fill="none" stroke={outline} stroke-width="3.5"/>
    <path d="M-19 10h1M18 10h1" stroke="#ffb59a" stroke-width="8"/>
  </g>
}

view Sack(x: Int, name: Str, color: Literal) {
  <g transform="translate({x} 376)">
    <path
      d="M-14-70-24-90q24 8 48 0L14-70C44-50 48 0 30 0h-60c-18 0-14-50 16-70z"
      fill={color}
      stroke={outline}
      stroke-width="3"
    />
    <path d="M-16-70h32" stroke="#d4562b" stroke-width="7"/>
    <text y="-22" text-anchor="middle" font-size="17" font-weight="700" fill={outline}>{name}</text>
  </g>
}

pub view RinsingSieve(ticked: [Chore]) {
  <Scenery label="A watering can over a sieve of seed">
    <Shadow half_width={130}/>
    if ticked.has(:wash) {
      <path
        class="shower"
        d="M196 132q6 60-8 150M204 126q20 60 16 150M212 120q36 60 42 156M220 114q54 60 70 168"
        fill="none"
        stroke="#3fa9d9"
        stroke-width="5"
      />
    }
    <WateringCan is_pouring={ticked.has(:wash)}/>
    for row in 0..4 {
      for i in 0..12 - row * 3 {
        <SmallGrain
          x={141 + row * 27 + i * 18}
          y={if ticked.has(:lift_out) { 292 - row * 13 } else { above_the_sky }}
          tilt={(i * 53 + row * 29) % 140 - 70}
        />
      }
    }
    <g transform="translate(418 312) scale(0.68)"><BigGrain swollen={15} mood={:happy}/></g>
    if ticked.has(:bag) { <MeshBag/> }
    <g stroke={outline} stroke-width="4">
      <path d="M116 304c10 50 50 70 124 70s114-20 124-70z" fill="#e0ae62"/>
      <path
        d="M132 330h216M156 352h168M160 312l16 48M200 312l8 56M240 312v58M280 312l-8 56M320 312l-16 48"
        stroke="#b98238"
        stroke-width="3"
      />
      <rect x="106" y="294" width="268" height="16" rx="8" fill="#f2cb86"/>
    </g>
  </Scenery>
}

view WateringCan(is_pouring: Bool) {
  <g class="can" class.pouring={is_pouring} fill="#ef7d4f" stroke={outline} stroke-width="4">
    <path d="M-38-24c-44-6-44 56 0 48" fill="none" stroke-width="8"/>
    <path d="M38 8 88-36l9 10L38 32z"/>
    <path d="m80-38 14-20 26 32-24 6z" fill="#ffd447"/>
    <rect x="-40" y="-38" width="82" height="80" rx="12"/>
    <path d="M-12-4v4M14-4v4M-8 12q9 9 18 0" fill="none"/>
  </g>
}

view MeshBag() {
  <pattern id="mesh" width="10" height="10" patternUnits="userSpaceOnUse">
    <path d="M0 0l10 10M10 0 0 10" stroke="#d4562b" stroke-width="1"/>
  </pattern>
  <path
    class="mesh-bag"
    d="M122 300c4-50 70-72 106-88l-14-26q26 10 52 0l-14 26c36 16 102 38 106 88z"
    fill="url(#mesh)"
    stroke="#b3441b"
    stroke-width="3"
  />
  <path d="M226 212h28" stroke={outline} stroke-width="7"/>
}
