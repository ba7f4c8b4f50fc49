// What the prompter knows in advance: when the cook will come, and what the critic hopes for.
import icons { Icon }
import ../art/utensils { Portrait }
import ../evening
import ../rules/critic
import ../rules/opera { Opera }
import ../rules/season { Cue, Night, running_order }
import ../words/phrases

pub view PromptBook() {
  <div class="prompt-book">
    <RunningOrder opera={evening.performance}/>
    <Wishes opera={evening.performance}/>
  </div>
}

// An explanation isn't shown, since one always follows a borrowing.
view RunningOrder(opera: Opera) {
  <section>
    <h2>"Running order"</h2>
    <ol class="running-order">
      for i, slot in running_order key i {
        if slot.cue is :overture | :explanation(_) { continue }
        label = phrases.capitalized(describe(slot.cue, opera.night))
        <li class.played={i < opera.cues_played()} tabindex="0" data-tip={label} aria-label={label}>
          match slot.cue {
            :borrowing(course) => {
              <Portrait who={opera.night.errands[course].singer} mood={:shocked}/>
              <span class="sign"><Icon name={icons.hand}/></span>
            }
            :homecoming(course) => {
              <Portrait who={opera.night.errands[course].singer} mood={:happy}/>
              <span class="sign washed"><Icon name={icons.droplet}/></span>
            }
            :finale => <Icon name={icons.theater}/>
            else => <span class="dot"></span>
          }
        </li>
      }
    </ol>
    <p class="forecast">{forecast(opera)}</p>
    if not opera.is_over() {
      <p class="prompt-left">"Act {opera.act().numeral}'s prompt {prompt_left(opera)}."</p>
    }
  </section>
}

fn describe(cue: Cue, night: Night) -> Text {
  match cue {
    :borrowing(course) =>
      "the cook takes {night.errands[course].singer.title} to {night.errands[course].chore}"
    :homecoming(course) => "{night.errands[course].singer.title} returns from the dishwasher"
    :finale => "the finale"
    :overture | :explanation(_) | :scheme => "a scene"
  }
}

// The next interruption, and how many schemes can be played before it.
fn forecast(opera: Opera) -> Text {
  var scenes = 0
  for slot in running_order[opera.cues_played()..] {
    if slot.cue is :scheme { scenes += 1 }
    if slot.cue is :scheme | :explanation(_) { continue }
    when = if scenes == 0 {
      "Next"
    } else {
      "After {scenes.with_noun("more scene", "more scenes")}"
    }

    return "{when}: {describe(slot.cue, opera.night)}."
  }

  "The cook has gone to bed."
}

// An act's prompt lapses with its last scheme.
fn prompt_left(opera: Opera) -> Text {
  act = opera.act()
  if opera.has_prompted(act) { return "has been given" }
  to_come = running_order[opera.cues_played()..]
  if to_come.any(slot => slot.act == act and slot.cue == :scheme) {
    "is still to be had"
  } else {
    "went unused"
  }
}

view Wishes(opera: Opera) {
  <section>
    <h2>"The critic hopes it ends with"</h2>
    <ul class="wishes">
      for i, wish in critic.wishes(opera.night) key i {
        is_granted = wish.is_granted(opera.latest().after)
        <li class.granted={is_granted}>
          <span
            class="star"
            role="img"
            aria-label={if is_granted { "True now" } else { "Not true now" }}
          >
            <Icon name={icons.star}/>
          </span>
          <span class="wish">{phrases.wish(wish)}</span>
        </li>
      }
    </ul>
  </section>
}
