// The scene that's being played.
import ../art/tableau { Tableau }
import ../evening
import ../singing
import ../words/directions
import ./script { Script }

pub view Stage() {
  task sing {
    restart on evening.performance, singing.is_aloud

    await singing.perform(evening.verses)
  }

  <section
    id="stage"
    class="stage"
    class.ensemble={evening.scene.event == :finale}
    aria-label="The stage"
  >
    <Tableau scene={evening.scene} act={evening.act} singing={singing.voices}/>
    <div class="surtitles paper light" aria-live="polite">
      <header>
        <h2>{directions.title(evening.scene)}</h2>
        <p class="caption">"Act {evening.act.numeral} · {evening.act.setting}"</p>
      </header>
      <Script scene={evening.scene} verses={evening.verses} current={singing.current}/>
    </div>
  </section>
}
