// The drawer, and the set for each act. The whole picture is 960 by 500.
import ../rules/season { Act }

pub view Backdrop(act: Act) {
  <g class="backdrop {act.name}">
    match act {
      :first => <Palace/>
      :second => <Forest/>
      :third => <Castle/>
    }
  </g>
  <rect y="362" width="960" height="100" fill="#8d5a34"/>
  <path d="M0 362H960" stroke="#4a2a18" stroke-width="5"/>
  for board in -6..=6 {
    <path d="M{480 + board * 78} 364L{480 + board * 100} 460" stroke="#744627" stroke-width="2"/>
  }
}

view Palace() {
  <rect width="960" height="364" fill="url(#lining)"/>
  <g fill="#4f8196" stroke="#1a3745" stroke-width="3">
    <path d="M600 200C710 150 720 310 600 320" fill="none" stroke="#4f8196" stroke-width="20"/>
    <path d="M362 320C290 310 310 220 262 180L292 168C335 205 325 245 362 240Z"/>
    <circle cx="480" cy="100" r="14"/>
    <path d="M405 158Q480 62 555 158Z"/>
    <path d="M400 156H560C650 210 640 320 580 362H380C320 320 310 210 400 156Z"/>
    <path d="M440 362V290a40 40 0 0 1 80 0V362Z" fill="#1a3745"/>
    for x in [410, 470, 530] {
      <path d="M{x} 222v-22a10 10 0 0 1 20 0v22Z" fill="#e9c774"/>
    }
  </g>
  <Chandelier x={200}/>
  <Chandelier x={760}/>
}

// It's a tea strainer.
view Chandelier(x: Int) {
  <g transform="translate({x} 130)" stroke="#d9b25e" stroke-width="2" fill="none">
    <circle cy="-4" r="62" fill="url(#glow)" stroke="none" opacity="0.6"/>
    <path d="M0-130V-44L-34 0M0-44L34 0M-42 0H42M-34 0a34 30 0 0 0 68 0M-17 0q2 22 17 30q15-8 17-30M0 0V30M-30 14H30"/>
  </g>
}

view Forest() {
  <rect width="960" height="364" fill="#18224b"/>
  for star in 0..34 {
    <circle
      cx={60 + star * 227 % 850}
      cy={60 + star * star * 37 % 190}
      r={1 + star % 2}
      fill="#dfe5ff"
    />
  }

  // The moon is a saucer.
  <circle cx="610" cy="120" r="110" fill="url(#glow)" opacity="0.5"/>
  <circle cx="610" cy="120" r="46" fill="#f6f0d8"/>
  <circle
    cx="610"
    cy="120"
    r="38"
    fill="none"
    stroke="#8fa3d1"
    stroke-width="4"
    stroke-dasharray="3 7"
  />
  <circle cx="610" cy="120" r="22" fill="none" stroke="#d8d0b2" stroke-width="3"/>
  for i, (x, size) in [(330, 0.7), (660, 0.62), (500, 0.45), (160, 1.15), (810, 1.2)] key i {
    <g transform="translate({x} 364) scale({size})"><Broccoli/></g>
  }
}

view Broccoli() {
  <path d="M-22 0Q-14-80-56-140H-24L-4-108L4-150H22L18-106L38-140H60Q16-80 24 0Z" fill="#3e6f52"/>
  for i, (x, y) in [(-62, -158), (62, -156), (-32, -198), (30, -200), (0, -162)] key i {
    <circle
      cx={x}
      cy={y}
      r="40"
      fill="#1f5240"
      stroke="#2c6a50"
      stroke-width="8"
      stroke-dasharray="0 9"
      stroke-linecap="round"
    />
  }
}

view Castle() {
  <rect width="960" height="364" fill="url(#sunset)"/>

  // The sun is a slice of orange.
  <circle cx="480" cy="280" r="120" fill="#f7a440" stroke="#fcd489" stroke-width="10"/>
  for segment in 0..6 {
    <path
      d="M360 280H600"
      transform="rotate({segment * 30} 480 280)"
      stroke="#fcd489"
      stroke-width="4"
    />
  }
  <rect y="300" width="960" height="64" fill="#5b3352"/>
  <path d="M0 288H960" stroke="#5b3352" stroke-width="26" stroke-dasharray="34 26"/>
  <Grater x={200}/>
  <Grater x={760}/>
}

view Grater(x: Int) {
  <g transform="translate({x} 364)">
    <path
      d="M-30-236v-14q0-20 20-20h20q20 0 20 20v14"
      fill="none"
      stroke="#2c1a36"
      stroke-width="11"
    />
    <path d="M-78 0L-52-238H52L78 0Z" fill="#43294b"/>
    for row in 0..7 {
      <path
        d="M{-35 - row % 2 * 10} {-208 + row * 28}h{72 + row % 2 * 20}"
        stroke="#c98a5a"
        stroke-width="7"
        stroke-dasharray="10 10"
      />
    }
  </g>
}

// The tea-towel curtains, the birthday-candle footlights and the drawer itself.
pub view Proscenium() {
  <Curtain/>
  <g transform="translate(960 0) scale(-1 1)"><Curtain/></g>
  for swag in 0..6 {
    <path
      d="M{swag * 160} 0v22q80 50 160 0V0Z"
      fill="url(#gingham)"
      stroke="#e9bd55"
      stroke-width="4"
    />
  }
  for x in [110, 290, 670, 850] {
    <circle class="flame" cx={x} cy="428" r="40" fill="url(#glow)"/>
    <path d="M{x} 460v-24" stroke="#fffaf0" stroke-width="7"/>
    <path d="M{x} 460v-24" stroke="#56a8d8" stroke-width="7" stroke-dasharray="4 5"/>
    <path d="M{x} 417q9 14 0 18q-9-4 0-18Z" fill="#ffd35c"/>
  }

  // The wood runs far past both sides, to fill a box that's wider than the picture.
  <path d="M-960-2H1920V502H-960ZM13 13V458H947V13Z" fill="#b67c47"/>
  <path d="M-960 459H1920" stroke="#dba771" stroke-width="4"/>
  <path
    d="M30 474q120-6 260 0t110 0M90 488q130 5 280-1M560 476q150 6 370-3M620 490q120-6 270 0"
    fill="none"
    stroke="#9a6435"
    stroke-width="2"
  />
  <path d="M436 491q0-24 44-24t44 24Z" fill="#e9bd55" stroke="#7a5316" stroke-width="2.5"/>
}

view Curtain() {
  <path
    d="M0 0H124Q112 190 46 292Q72 370 68 460H0Z"
    fill="url(#gingham)"
    stroke="#5d1226"
    stroke-width="3"
  />
  <path
    d="M86 30Q80 190 34 290M48 30Q48 180 24 290M32 300Q46 380 42 460"
    fill="none"
    stroke="#5d1226"
    stroke-width="5"
    opacity="0.4"
  />
  <path
    d="M4 284Q28 304 50 292"
    fill="none"
    stroke="#e9bd55"
    stroke-width="9"
    stroke-linecap="round"
  />
}
