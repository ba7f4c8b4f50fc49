// How the opera works.
import widgets/dialog
import ../words/repertoire { Entry }

pub view ProgramNotes(on.close) {
  <dialog.Dialog class="leaflet paper light" aria-label="Program notes" on.close={on.close()}>
    <header>
      <h2>"Program notes"</h2><button class="ghost" on.click={on.close()}>"Close"</button>
    </header>
    <p>
      "Everyone wants love, revenge or the throne, and pursues the newest desire that they can see a way to win. Give someone a scene, and they take the first step of their plan. Then everyone thinks again. You have ten scenes to give, and the critic has a star for each wish that's true at the end."
    </p>
    <p>
      "Revenge is had by killing, jailing or haunting an enemy, or by marrying the one they love. A character stops scheming against an enemy whom someone else has killed or jailed, but the finale credits whoever did it. The dishwasher removes stubborn stains, prison sentences and death."
    </p>
    <h3>"Prompts"</h3>
    <p>
      "You have one prompt in each act, to give whenever a scheme is to be chosen. An unused one doesn't carry over. You see what it would bring before you give it. It isn't one of your ten scenes, and the cook comes no sooner. It costs no stars, though the critic will mention it."
    </p>
    <dl>
      <div data-prompt="whisper">
        <dt>"Whisper a passion"</dt>
        <dd>
          <i>"To anyone who's alive and in the drawer, even in jail:"</i>
          " The throne, or love or revenge toward another such singer, becomes their newest desire. It can't be that already, or be won already. It pushes out any other desire of its kind, or about the same singer, but ends no marriage."
        </dd>
      </div>
      <div data-prompt="slip">
        <dt>"Slip a prop"</dt>
        <dd>
          <i>"To anyone who's free and in the drawer:"</i>
          " A prop that nobody has is theirs, as if they'd fetched it."
        </dd>
      </div>
    </dl>
    <h3>"The repertoire"</h3>
    <dl>
      for entry in Entry.all {
        <div data-deed={entry.name}>
          <dt>{entry.title}</dt><dd><i>{entry.requirements()}</i>" {entry.effect}"</dd>
        </div>
      }
    </dl>
  </dialog.Dialog>
}
