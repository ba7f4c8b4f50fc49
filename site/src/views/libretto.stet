// The evening as an illustrated book.
import ../art/tableau { Tableau }
import ../art/utensils { Portrait }
import ../rules/cast { Singer }
import ../rules/opera { Opera }
import ../rules/scene { Scene }
import ../rules/season { Act }
import ../words/directions
import ../words/score { Verse }
import ./curtain_call { Endings, Review }
import ./script { Script }

pub view Libretto(opera: Opera) {
  live verses = score.verses(opera)

  <article class="libretto paper light">
    <TitlePage opera={opera}/>
    for i, scene in opera.scenes key i {
      act = opera.slot_of(i).act
      if i == 0 or opera.slot_of(i - 1).act != act {
        <header class="act">
          <h3>"Act {act.numeral}"</h3><p class="caption">{act.setting}</p>
        </header>
      }
      <Plate number={i + 1} scene={scene} act={act} verses={@verses[i]}/>
    }
    <footer>
      if opera.is_over() {
        <h3>"What became of them"</h3>
        <Endings opera={opera}/>
        <Review opera={opera}/>
      } else {
        <p class="caption">"The rest has yet to be sung"</p>
      }
    </footer>
  </article>
}

view TitlePage(opera: Opera) {
  <header class="title-page">
    <p class="caption">"As performed in the cutlery drawer on {opera.night.day}"</p>
    <h2>{opera.night.title}</h2>
    <p><i>"A tragedy in three acts and four interruptions"</i></p>
    <ul aria-label="The cast">
      for who in Singer.all {
        <li>
          <Portrait who={who} mood={:calm}/>
          <b>{who.title}</b>
          <small>"{who.utensil}, {who.voice}"</small>
        </li>
      }
    </ul>
  </header>
}

view Plate(number: Int, scene: Scene, act: Act, verses: [Verse]) {
  <section class="plate" class.grand={scene.event == :finale}>
    <Tableau scene={scene} act={act} singing={verses.map(verse => verse.voice)}/>
    <div>
      <h4>"{number}. {directions.title(scene)}"</h4>
      <Script scene={scene} verses={verses}/>
    </div>
  </section>
}
