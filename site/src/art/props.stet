// The things that singers carry, wear and are shut in. A prop is drawn with its grip on the origin.
import ../rules/cast { Prop }

pub view HandProp(prop: Prop) {
  <g class="prop {prop.name}">
    match prop {
      :sword => <Sword/>
      :vinegar => <Vinegar/>
      :honey => <Honey/>
      :letter => <ShoppingList/>
      :cloak => <Napkin/>
    }
  </g>
}

view Sword() {
  <path d="M-3 10V-66L0-80L3-66V10Z" fill="#ff6f59"/>
  <rect x="-12" y="-12" width="24" height="6" rx="3" fill="#ff6f59"/>
  <ellipse cy="-44" rx="8" ry="10" fill="#8fa63a"/>
}

view Vinegar() {
  <path d="M-4-42V-28Q-13-22-13-12V10H13V-12Q13-22 4-28V-42Z" fill="#7a4a1e"/>
  <rect x="-6" y="-48" width="12" height="8" rx="2" fill="#b6d94c"/>
  <rect x="-9" y="-14" width="18" height="18" fill="#fffaf0" stroke="none"/>
  <path d="M-5-10L5 0M5-10L-5 0"/>
}

view Honey() {
  <rect x="-16" y="-24" width="32" height="32" rx="10" fill="#f5a91f"/>
  <rect x="-13" y="-31" width="26" height="8" rx="3" fill="#fffaf0"/>
  <path d="M0-15l6 3.5v7L0-1l-6-3.5v-7Z" fill="#ffe28a" stroke-width="1.3"/>
}

view ShoppingList() {
  <path d="M-14-38H16V6l-5-4l-5 4l-5-4l-5 4l-5-4l-5 4Z" fill="#fff7c9"/>
  <path
    d="M-8-29q4-3 8 0t9 0M-8-20q3-3 6 0t7 0M-8-11q4-3 8 0t9 0"
    fill="none"
    stroke="#3b5ba5"
    stroke-width="1.5"
  />
}

view Napkin() {
  <path d="M0-6L-20 30L-2 46L20 28Z" fill="#fffaf0"/>
  <path d="M-15 25L-2 37L15 23" fill="none" stroke="#3683c4"/>
}

pub view Crown() {
  <g class="crown">
    <path d="M-20 4L-25-22L-12-11L0-27L12-11L25-22L20 4Q0 9-20 4Z" fill="#f5c84c"/>
    <circle cy="-4" r="3.5" fill="#d22f45" stroke-width="1.3"/>
  </g>
}

pub view Halo() {
  <ellipse class="halo" cy="-14" rx="22" ry="6" fill="none" stroke="#fff0a0" stroke-width="5"/>
}

pub view WeddingRing() {
  <g class="ring">
    <circle r="8" fill="none" stroke-width="6.5"/>
    <circle r="8" fill="none" stroke="#f5c84c" stroke-width="3.5"/>
    <path d="M0-9l-6-6l3-4h6l3 4Z" fill="#d8f6ff" stroke-width="1.3"/>
  </g>
}

pub view ToastRack() {
  bars = "M-58 2V-170a58 62 0 0 1 116 0V2ZM-29 2V-223M29 2V-223M0 2V-96M-58-96H58"

  <g class="toast-rack" fill="none">
    <path d={bars} stroke-width="7.5"/>
    <path d={bars} stroke="#aab4c4" stroke-width="4"/>
  </g>
}
