// The six singers in costume. Each stands on the origin.
import ../rules/cast { Singer }
import ./face { Face, Mood }

// The heights of a singer's top, face and shoulders.
pub data Build { top: Int, face: Int, shoulders: Int }

pub table build(who: Singer) -> Build {
  :zuppo     => Build { top: 196, face: 158, shoulders: 104 }
  :dolcina   => Build { top: 165, face: 127, shoulders: 82 }
  :mestolo   => Build { top: 212, face: 180, shoulders: 112 }
  :coltello  => Build { top: 212, face: 160, shoulders: 98 }
  :forchetta => Build { top: 214, face: 144, shoulders: 98 }
  :meringa   => Build { top: 212, face: 168, shoulders: 96 }
}

pub view Utensil(who: Singer, mood: Mood, gaze: Int = 0, is_singing: Bool = false) {
  match who {
    :zuppo => <SoupSpoon/>
    :dolcina => <Teaspoon/>
    :mestolo => <Ladle/>
    :coltello => <ButterKnife/>
    :forchetta => <Fork/>
    :meringa => <Whisk/>
  }
  <g transform="translate(0 {-build(who).face})">
    <Face mood={mood} gaze={gaze} is_singing={is_singing}/>
  </g>
}

// A head and shoulders, to go beside a name.
pub view Portrait(who: Singer, mood: Mood) {
  <svg
    class="portrait ink {who.name}"
    viewBox="-60 {-build(who).top - 16} 120 136"
    aria-hidden="true"
  >
    <Utensil who={who} mood={mood}/>
  </svg>
}

view SoupSpoon() {
  <path d="M-12-112Q-44-70-38-34Q0-24 38-34Q44-70 12-112Z" fill="#1d4c7c"/>
  <path d="M-5-125L-12-14Q-12 0 0 0T12-14L5-125Z" fill="url(#steel)"/>
  <path d="M-13-112Q-24-80-15-58L-20-44H20L15-58Q24-80 13-112Z" fill="#3683c4"/>
  <path d="M-15-60H15M0-100v1m0 11v1m0 11v1" stroke="#f5c84c" stroke-width="5"/>
  <path d="M-24-118q-3 11 8 9q3 8 11 3q5 5 10 0q8 5 11-3q11 2 8-9Z" fill="#fffaf0"/>
  <ellipse cy="-157" rx="37" ry="40" fill="url(#steel)"/>
  <path class="glint" d="M-27-170q5-15 19-19"/>
  <path d="M0-150q-8 5-16 0m16 0q8 5 16 0" fill="none" stroke="#6b3d22" stroke-width="3"/>
}

view Teaspoon() {
  <path d="M-4-100L-6-40H6L4-100Z" fill="url(#steel)"/>
  <path
    d="M-8-60Q-38-44-40-4q7 8 16 2q8 6 16 1q8 5 16 0q8 5 16-1q9 6 16-2Q38-44 8-60Z"
    fill="#f7b5c8"
  />
  <path d="M-5-56L-24-4M-2-56L-8-3M2-56L8-3M5-56L24-4" stroke="#d3718f"/>
  <path d="M-12-86Q-5-90 0-83Q5-90 12-86L8-58H-8Z" fill="#e2688f"/>
  <path
    d="M0-166C20-166 29-142 29-125C29-104 14-94 0-94S-29-104-29-125C-29-142-20-166 0-166Z"
    fill="url(#steel)"
  />
  <path class="glint" d="M-19-144q4-12 13-15"/>
  <path d="M19-155l-9-16l-7 14ZM19-155l18 2l-9 13Z" fill="#e2688f"/>
  <circle cx="19" cy="-155" r="4" fill="#fffaf0"/>
}

view Ladle() {
  <path d="M-18-134Q-52-80-48-2Q0 5 48-2Q52-80 18-134Z" fill="#a8502a"/>
  <path d="M-22-134L-18 1H18L22-134Z" fill="#fffaf0"/>
  <path d="M-13-92v5m0 22v5m0 22v5m26-70v5m0 22v5m0 22v5m0 20v5" stroke-width="3"/>
  <rect x="-7" y="-140" width="14" height="140" rx="6" fill="url(#steel)"/>
  <path d="M-50-204C-52-158-30-136 0-136S52-158 50-204Z" fill="url(#steel)"/>
  <ellipse cy="-206" rx="50" ry="8" fill="#8793a6"/>
  <path class="glint" d="M-41-190q1 15 8 25"/>
  <path d="M-26-168Q-12-178 0-172Q12-178 26-168Q30-138 0-114Q-30-138-26-168Z" fill="#f2efe9"/>
}

view ButterKnife() {
  <path
    d="M0-104L-34-132L-24-100Q-44-56-42-14l14-8l14 10l14-8l14 8l14-10l14 8Q44-56 24-100L34-132Z"
    fill="#24594a"
  />
  <rect x="-12" y="-112" width="24" height="112" rx="11" fill="#f0dfb6"/>
  <path d="M0-78v1m0 24v1m0 24v1" stroke="#9b7430" stroke-width="5"/>
  <path d="M-22-114V-196Q-22-216-6-213Q27-202 27-152Q27-122 12-112Z" fill="url(#steel)"/>
  <path class="glint" d="M-15-184v-12q0-9 6-10"/>
  <path
    d="M0-152q-10-5-17 0q-9 4-11-6q-2 17 14 12ZM0-152q10-5 17 0q9 4 11-6q2 17-14 12Z"
    fill="#2b1d2a"
    stroke-width="1"
  />
  <path d="M0-108l-15-7v15ZM0-108l15-7v15Z" fill="#58b48e"/>
}

view Fork() {
  <path d="M-5-120L-6-60H6L5-120Z" fill="url(#steel)"/>
  <path d="M-14-34Q-34-20-38-2q10 6 19 1q10 5 19 0q10 5 19 0q9 5 19-1Q34-20 14-34Z" fill="#7d1230"/>
  <path
    d="M-14-102Q-6-105 0-97Q6-105 14-102L9-74Q22-56 15-38L27-20q-14 5-27-2q-13 7-27 2L-15-38Q-22-56-9-74Z"
    fill="#d22f45"
  />
  <path
    d="M-30-150L-29-208q4-12 8 0l2 38q3 6 6 0l1-40q4-12 8 0l1 40q3 6 6 0l1-40q4-12 8 0l1 40q3 6 6 0l2-38q4-12 8 0L30-150Q30-114 0-112T-30-150Z"
    fill="url(#steel)"
  />
  <circle cx="-29" cy="-162" r="9" fill="#d22f45"/>
  <path d="M-33-161a4 4 0 1 1 5 3" fill="none" stroke-width="1.3"/>
}

view Whisk() {
  <path d="M-12-106Q-30-60-40-2Q0 5 40-2Q30-60 12-106Z" fill="#6c43a8"/>
  <rect x="-9" y="-114" width="18" height="112" rx="8" fill="#d79a58"/>
  <path d="M-26-22h8m-4-4v8M16-48h8m-4-4v8M22-16h8m-4-4v8M-21-58h6m-3-3v6" stroke="#f5c84c"/>
  for width in [40, 28, 13] {
    wire = "M0-112C-8-130 {-width}-150 {-width}-180C{-width}-224 {width}-224 {width}-180C{width}-150 8-130 0-112"
    <path d={wire} fill="none" stroke-width="6.5"/>
    <path d={wire} fill="none" stroke="#e2e8f0" stroke-width="3"/>
  }
  <rect x="-12" y="-119" width="24" height="14" rx="4" fill="url(#steel)"/>

  // Her face is a peak of meringue that never came off.
  <path
    d="M4-203C4-190 26-188 26-163C26-146 13-138 0-138S-26-146-26-163C-26-186-8-190 4-203Z"
    fill="#fff6e2"
  />
}
