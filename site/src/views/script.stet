// The words of one scene, as they're printed under the stage and in the libretto.
import ../rules/scene { Scene }
import ../words/directions
import ../words/news
import ../words/score { Verse }

pub view Script(scene: Scene, verses: [Verse], current: Verse? = none) {
  changes = news.of(scene)

  <p class="direction">{directions.direction(scene)}</p>
  <dl class="verses">
    for i, verse in verses key i {
      <div class.current={current == verse}>
        match verse.voice {
          :solo(who) => <dt class={who.name}>{who.title}</dt>
          :chorus => <dt class="chorus">"Chorus of peas"</dt>
        }
        for line in verse.couplet.split('/').list() { <dd>{line.trim()}</dd> }
      </div>
    }
  </dl>
  if not changes.is_empty() { <p class="news">{changes.join(" ")}</p> }
}
