// How the evening ended, and what the critic made of it.
import ../art/blocking
import ../art/utensils { Portrait }
import ../rules/critic
import ../rules/finale
import ../rules/opera { Opera }
import ../words/phrases

pub view Endings(opera: Opera) {
  <ul class="endings">
    for ending in finale.endings(opera) {
      <li>
        <Portrait who={ending.who} mood={blocking.resting_mood(ending.who, opera.latest().after)}/>
        <p><b>{ending.who.title}</b>" {phrases.fate(ending)}"</p>
      </li>
    }
  </ul>
}

pub view Review(opera: Opera) {
  stars = critic.stars(opera.night, opera.latest().after)

  <figure class="review">
    <Stars opera={opera}/>
    <q>{phrases.review(stars)}</q>
    <figcaption class="caption">"The Pepper Mill, in the Daily Grind"</figcaption>
  </figure>
}

// The stars never appear without the prompts that they took.
pub view Stars(opera: Opera) {
  count = critic.stars(opera.night, opera.latest().after)

  <span class="stars" role="img" aria-label="{count} of 3 stars">
    "{"★".repeat(count)}{"☆".repeat(3 - count)}"
  </span>
  if phrases.prompting(opera.prompts_given()) is some(words) {
    <small class="prompted">{words}</small>
  }
}
