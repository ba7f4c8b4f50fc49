// The prompter's box, which is a scallop shell at the footlights, and what comes out of it.
import ../rules/cast { Desire }
import ../rules/prompts { Prompt }
import ./face { heart }
import ./props { Crown }

pub view PromptersBox(prompt: Prompt) {
  <g class="prompters-box ink" transform="translate(580 458)">
    <path
      d="M-66 0Q-82-22-62-36Q-68-64-40-66Q-32-92-6-82Q16-98 32-76Q60-78 58-50Q80-38 68-18Q74-6 66 0Z"
      fill="#f6d3bd"
    />
    <path d="M0 0L-62-36M0 0L-40-66M0 0L-6-82M0 0L32-76M0 0L58-50M0 0L68-18" stroke="#c98a5a"/>
    <path d="M-52 0V-18a36 36 0 0 1 72 0V0Z" fill="#231019"/>
    for x in [-26, -6] {
      <ellipse cx={x} cy="-26" rx="7" ry="8.5" fill="#fff" stroke="none"/>
      <circle cx={x - 3} cy="-29" r="3.6" fill="#2b1d2a" stroke="none"/>
    }
    match prompt {
      :whisper(_, desire) => <Whisper desire={desire}/>
      :slip(_, _) => <Arm/>
    }
  </g>
}

view Whisper(desire: Desire) {
  <g class="whisper" fill="#fffaf0">
    <circle cx="-34" cy="-92" r="6"/>
    <circle cx="-24" cy="-116" r="9"/>
    <ellipse cx="-12" cy="-180" rx="58" ry="48"/>
    <text
      x="-12"
      y="-200"
      text-anchor="middle"
      font-size="21"
      font-style="italic"
      fill="#2b1d2a"
      stroke="none"
    >
      "Psst!"
    </text>
    <g transform="translate(-12 -166)">
      match desire {
        :love(_) => <path
          class="love"
          d={heart}
          transform="scale(3.2)"
          fill="#d62f4b"
          stroke-width="0.7"
        />
        :revenge(_) => <Dagger/>
        :throne => <g class="throne" transform="translate(0 13) scale(1.2)"><Crown/></g>
      }
    </g>
  </g>
}

view Dagger() {
  <g class="revenge" transform="rotate(-20)">
    <path d="M12-7H-20L-38 0L-20 7H12Z" fill="url(#steel)"/>
    <rect x="14" y="-5" width="21" height="10" rx="4" fill="#8f1830"/>
    <rect x="10" y="-15" width="7" height="30" rx="3" fill="#f5c84c"/>
  </g>
}

// It reaches up to the singer's hand, in which the prop is drawn.
view Arm() {
  sleeve = "M-36-8Q-84-14-78-80"

  <g class="arm" fill="none">
    <path d={sleeve} stroke-width="11"/>
    <path d={sleeve} stroke="#9cc3dc" stroke-width="7"/>
    <path d="M-84-80q-16-10-13-19q5-2 10 5q-5-22 8-21q14 2 13 22q-1 13-8 14Z" fill="#fffaf0"/>
  </g>
}
