// Choosing a prompt, and seeing what it would bring before giving it.
import icons { Icon }
import widgets/dialog
import ../art/blocking
import ../art/utensils { Portrait }
import ../rules/cast { Singer }
import ../rules/opera { Opera }
import ../rules/planner
import ../rules/prompts { Prompt }
import ../words/news
import ../words/phrases
import ./steps { Steps }

// This draws nothing unless there's a prompt to give.
pub view Prompter(opera: Opera, on.give: Prompt) {
  var is_open = false
  live offered = opera.offered_prompts()

  if @offered.first() is some(first) {
    // As with any choice, the second half of a double click wasn't meant for this.
    <button class="ghost opener" on.click={if event.click_count <= 1 { @is_open = true }}>
      <Icon name={icons.message_circle_more}/>"Give a prompt"
    </button>
    if @is_open {
      <Picker
        opera={opera}
        offered={@offered}
        first={first.singer()}
        on.give={on.give(value)}
        on.close={@is_open = false}
      />
    }
  }
}

view Picker(opera: Opera, offered: [Prompt], first: Singer, on.give: Prompt, on.close) {
  var singer = first
  var picked: Prompt? = none
  live theirs = offered.filter(prompt => prompt.singer() == @singer)

  <dialog.Dialog
    class="leaflet paper light prompter"
    aria-label="Your prompt"
    on.close={on.close()}
  >
    <h2>"Your prompt for Act {opera.act().numeral}"</h2>
    <fieldset class="singers">
      <legend class="caption">"To whom?"</legend>
      for who in Singer.all.filter(it => offered.any(prompt => prompt.singer() == it)) {
        <label>
          <input
            type="radio"
            name="singer"
            checked={@singer == who}
            on.change={
              @singer = who
              @picked = none
            }
          />
          <Portrait who={who} mood={blocking.resting_mood(who, opera.latest().after)}/>
          {who.title}
        </label>
      }
    </fieldset>
    <Options
      legend="Whisper a passion"
      options={@theirs.filter(prompt => prompt is :whisper(_, _))}
      picked={edit @picked}
    />
    <Options
      legend="Slip a prop"
      options={@theirs.filter(prompt => prompt is :slip(_, _))}
      picked={edit @picked}
    />
    <div class="preview {@singer.name}" role="status">
      if @picked is some(prompt) {
        <Preview opera={opera} prompt={prompt}/>
      } else {
        <p class="hint">"Pick one, and you'll see what would come of it."</p>
      }
    </div>
    <footer>
      <button class="ghost" on.click={on.close()}>"Back out"</button>
      <button
        class="primary"
        disabled={@picked is none}
        on.click={if @picked is some(prompt) { on.give(prompt) }}
      >
        "Give this prompt"
      </button>
    </footer>
  </dialog.Dialog>
}

view Options(legend: Str, options: [Prompt], edit picked: Prompt?) {
  if options.is_empty() { return }

  <fieldset class="options">
    <legend class="caption">{legend}</legend>
    for prompt in options key prompt {
      <label>
        <input type="radio" name="prompt" checked={@picked == prompt} on.change={@picked = prompt}/>
        {phrases.offer(prompt)}
      </label>
    }
  </fieldset>
}

view Preview(opera: Opera, prompt: Prompt) {
  scene = opera.preview(prompt) else return
  who = prompt.singer()
  plan = planner.scheme_for(who, scene.after)

  <p class="tidings">{news.of(scene).join(" ")}</p>

  // A whispered passion is the newest, so it's the one pursued if there's any way to it.
  if prompt is :whisper(_, desire) and plan?.desire != desire {
    <p>"But {who.they}'d see no way."</p>
  }
  if plan is some(scheme) {
    <p>
      "{phrases.capitalized(who.they)}'d have this scheme, wanting {phrases.desire(scheme.desire)}:"
    </p>
    <Steps scheme={scheme}/>
  } else {
    <p>"{phrases.capitalized(who.they)}'d have no scheme."</p>
  }
}
