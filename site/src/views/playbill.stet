// The week's seven operas, and how far each has got.
import widgets/dialog
import ../evening
import ../rules/critic
import ../rules/season { Night }
import ../words/phrases
import ./curtain_call { Stars }

pub view Playbill(on.pick: Night, on.close) {
  <dialog.Dialog class="leaflet paper light" aria-label="The season" on.close={on.close()}>
    <header>
      <h2>"The season"</h2><button class="ghost" on.click={on.close()}>"Close"</button>
    </header>
    <p>"Each night the cook makes a different supper, and the critic wants a different ending."</p>
    <div>
      for night in Night.all { <Billing night={night} on.pick={on.pick(night)}/> }
    </div>
  </dialog.Dialog>
}

view Billing(night: Night, on.pick) {
  live opera = evening.performance_on(night)

  <button
    class="billing plain"
    data-night={night.name}
    aria-current={night == evening.performance.night}
    on.click={on.pick()}
  >
    <span class="wording">
      <span>"{night.day}: "<cite>{night.title}</cite></span>
      <small>{critic.wishes(night).map(phrases.wish).join(" · ")}</small>
    </span>
    <span class="reached">
      if @opera.is_over() {
        <Stars opera={@opera}/>
      } else if @opera.has_begun() {
        "In Act {@opera.act().numeral}"
      }
    </span>
  </button>
}
