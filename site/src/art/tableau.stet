// The picture of one scene, for the stage and for the libretto.
import ../rules/scene { Scene }
import ../rules/season { Act }
import ../words/directions
import ../words/score { Voice }
import ./blocking
import ./effects { Effects }
import ./stand_ins { StandIn }
import ../rules/cast { Singer }
import ./figure { Figure }
import ./prompters_box { PromptersBox }
import ./scenery { Backdrop, Proscenium }

pub view Tableau(scene: Scene, act: Act, singing: [Voice]) {
  <svg class="tableau" viewBox="0 0 960 500" role="img" aria-label={directions.title(scene)}>
    <Backdrop act={act}/>
    <path d="M420 0H540L690 430Q480 470 270 430Z" fill="url(#beam)"/>
    <Effects event={scene.event}/>
    <StandIns scene={scene}/>
    if scene.event is :prompt(prompt) { <PromptersBox prompt={prompt}/> }
    for mark in blocking.marks(scene) {
      <Figure mark={mark} scene={scene} is_singing={singing.has(:solo(mark.who))}/>
    }
    <Proscenium/>
    <Chorus is_singing={singing.has(:chorus)}/>
  </svg>
}

// An absentee's stand-in is shown when the excuse is made, and again at the curtain call.
view StandIns(scene: Scene) {
  for who in Singer.all {
    excuse = scene.after.role(who).excuse else continue
    if scene.event == :explanation(who, excuse) {
      <g transform="translate(480 432) scale(1.1)"><StandIn who={who} excuse={excuse}/></g>
    } else if scene.event == :finale {
      <g transform="translate({blocking.place_in_line(who)} 416)">
        <StandIn who={who} excuse={excuse}/>
      </g>
    }
  }
}

view Chorus(is_singing: Bool) {
  <g class="peas ink" class.singing={is_singing} stroke-width="1.5">
    for x in [150, 183, 216, 249, 711, 744, 777, 810] {
      <g transform="translate({x} 443)">
        <g class="pea">
          <circle r="15" fill="#8cc63f"/>
          <path d="M-5-4v1M5-4v1" stroke-width="3.5"/>
          <ellipse cy="6" rx="3" ry={if is_singing { 4.0 } else { 0.3 }} fill="#5d1226"/>
        </g>
      </g>
    }
  </g>
}
