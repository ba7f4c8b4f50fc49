// The piece of scenery that stands in for an absent singer. Each stands on the origin.
import ../rules/cast { Excuse, Singer }

pub view StandIn(who: Singer, excuse: Excuse) {
  <g class="stand-in ink {excuse.name} {who.name}">
    match excuse {
      :exile => <PaperBoat/>
      :enchantment => <NapkinSwan/>
      :death => <ToastTombstone/>
    }
  </g>
}

view PaperBoat() {
  <path d="M0-100v-26l28 8l-28 9" fill="var(--costume)"/>
  <path d="M-34-44L0-104L34-44Z" fill="#e9e0c8"/>
  <path d="M0-104V-48"/>
  <path d="M-60-62L0-48L60-62L36-14H-36Z" fill="#fffaf0"/>
  <path d="M-60 0V-26q15 16 30 0q15 16 30 0q15 16 30 0q15 16 30 0V0Z" fill="#56a8d8"/>
}

view NapkinSwan() {
  <path d="M-4-34L44-98L34-24Z" fill="#e9e0c8"/>
  <path d="M-24 0L-48-38L-30-100L-44-98L-28-122L-14-106L-24-46L60-54L30 0Z" fill="#fffaf0"/>
  <path d="M-44-98L-60-94L-37-110Z" fill="#f5a91f"/>
  <path d="M-16-34L22-88L26-12Z" fill="#fffaf0"/>
  <path d="M-28-110v1" stroke-width="4"/>
  <path d="M-29-72l-15-9v16ZM-29-72l15-7l-1 16Z" fill="var(--costume)"/>
}

view ToastTombstone() {
  <path d="M-42 0V-76C-64-96-38-124 0-116C38-124 64-96 42-76V0Z" fill="#a9662b"/>
  <path d="M-34-4V-79C-52-95-32-115 0-108C32-115 52-95 34-79V-4Z" fill="#f0cf8e" stroke="none"/>
  <path
    d="M-23-58v-28h7a7 7 0 0 1 0 15h-7m7 0l7 13M0-86v28M11-58v-28h7a7 7 0 0 1 0 15h-7"
    fill="none"
    stroke="#6b3d22"
    stroke-width="4"
  />
  <path d="M-20-4L14-20" stroke="#4a7219" stroke-width="4"/>
  <circle cx="19" cy="-23" r="9" fill="var(--costume)"/>
}
