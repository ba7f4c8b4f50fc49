// A singer on its mark, with whatever the story has given it to wear and hold.
import ../rules/cast { Prop }
import ../rules/scene { Scene }
import ./blocking { Mark }
import ./props { Crown, Halo, HandProp, ToastRack, WeddingRing }
import ./utensils { Utensil, build }

pub view Figure(mark: Mark, scene: Scene, is_singing: Bool) {
  who = mark.who
  role = scene.after.role(who)

  <g
    class="figure ink"
    data-singer={who.name}
    class.singing={is_singing}
    class.lifted={scene.event.borrows(who)}
    style.transform="translate({mark.x}px, {mark.y}px) scale({mark.scale}) rotate({mark.tilt}deg)"
  >
    if role.condition != :ghost and not scene.event.borrows(who) {
      <ellipse
        rx="46"
        ry="8"
        fill="#2b1d2a"
        opacity="0.3"
        stroke="none"
        transform="rotate({-mark.tilt})"
      />
    }
    <g class="body" class.spectral={role.condition == :ghost}>
      <g transform="translate(0 {-build(who).shoulders}) scale({if mark.gaze < 0 { -1 } else { 1 }} 1)">
        <Arms
          is_raised={is_singing or mark.mood == :shocked}
          held={held_props(mark, scene)}
          is_married={role.spouse is not none}
        />
      </g>
      <Utensil who={who} mood={mark.mood} gaze={mark.gaze} is_singing={is_singing}/>
      <g transform="translate(0 {2 - build(who).top})">
        if scene.after.monarch == who { <Crown/> }
        if role.condition == :ghost { <Halo/> }
      </g>
    </g>
    if role.condition == :jailed and not scene.event.borrows(who) { <ToastRack/> }
    if scene.event.borrows(who) { <Hand/> }
  </g>
}

// A prop that a deed uses up is still in the doer's hand for that scene.
fn held_props(mark: Mark, scene: Scene) -> List<Prop> {
  Prop.all.filter(prop => {
    scene.after.holder(prop) == mark.who
      or (scene.event is :deed(scheme)
        and scheme.who == mark.who
        and scheme.deed.prop_used() == prop)
  })
}

// The arm on the right reaches toward the middle of the stage.
view Arms(is_raised: Bool, held: [Prop], is_married: Bool) {
  back = if is_raised { -22 } else { 30 }
  front = if is_raised or not held.is_empty() { 2 } else { 30 }

  <path d="M-8 4Q-36 18-50 {back}M8 4Q34 22 52 {front}" fill="none" stroke-width="4"/>
  for i, prop in held key prop.name {
    <g transform="translate({58 + i * 6} {front + i * 24}) rotate({10 + i * 20})">
      <HandProp prop={prop}/>
    </g>
  }
  <circle cx="-50" cy={back} r="6" fill="#fffaf0"/>
  <circle cx="52" cy={front} r="6" fill="#fffaf0"/>
  if is_married { <g transform="translate(-50 {back})"><WeddingRing/></g> }
}

// The cook's hand, closed round a singer's handle.
view Hand() {
  <g class="hand" fill="#dfa077" stroke-width="2.5">
    <path d="M18-104Q50-128 92-136L200-250L268-190L138-72Q110-14 30-14Z"/>
    <path d="M172-246L420-500L520-410L262-158Z" fill="#f7f3ea"/>
    <path d="M158-238l26-28l94 90l-26 28Z" fill="#9cc3dc"/>
    for finger in reverse 0..4 {
      <rect
        x={-42 + finger * 5}
        y={-96 + finger * 21}
        width={96 - finger * 4}
        height="23"
        rx="11.5"
      />
    }
    <path d="M88-126Q50-124 8-112Q-10-104-2-92Q4-85 20-89L72-92"/>
    <path d="M4-107l14-4l3 12l-13 3Z" fill="#f6d3bd" stroke-width="1.3"/>
  </g>
}
