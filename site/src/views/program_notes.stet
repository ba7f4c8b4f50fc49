// How the opera works.
import widgets/dialog
import ../words/repertoire { Entry }

pub view ProgramNotes(on.close) {
  <dialog.Dialog class="leaflet paper light" aria-label="Program notes" on.close={on.close()}>
    <header>
      <h2>"Program notes"</h2><button class="ghost" on.click={on.close()}>"Close"</button>
    </header>
    <p>
      "Everyone wants love, revenge or the throne, and pursues the newest desire that they can see a way to win. Give someone a scene, and they take the first step of their plan. Then everyone thinks again. You have ten scenes to give, and the critic has a star for each wish that's true at the end."
    </p>
    <p>
      "Revenge is had by killing, jailing or haunting an enemy, or by marrying the one they love. A character stops scheming against an enemy whom someone else has killed or jailed, but the finale credits whoever did it. The dishwasher removes stubborn stains, prison sentences and death."
    </p>
    <h3>"The repertoire"</h3>
    <dl>
      for entry in Entry.all {
        <div data-deed={entry.name}>
          <dt>{entry.title}</dt><dd><i>{entry.requirements()}</i>" {entry.effect}"</dd>
        </div>
      }
    </dl>
  </dialog.Dialog>
}
