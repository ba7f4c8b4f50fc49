// Tells the player what was lost in loading their saved evenings.
import ../notices { Loss }

table wording(loss: Loss) -> Text {
  :unreadable       => "Your saved evenings couldn't be read, so the season starts afresh."
  :cut_short(night) => "Part of {night.day}'s performance couldn't be replayed. It goes on from here."
}

pub view Notice(loss: Loss) {
  // On a phone, the choices are a long way below this.
  <div id="notice" class="notice alert warning" on.mount={Window.scroll_into_view("notice")}>
    <p role="alert">{wording(loss)}</p>
    <button class="ghost" on.click={notices.dismiss(loss)}>"Dismiss"</button>
  </div>
}
