// What the player can do next.
import icons { Icon }
import ../art/blocking
import ../art/utensils { Portrait }
import ../art/stand_ins { StandIn }
import ../evening
import ../rules/cast { Desire, Excuse, Singer }
import ../rules/opera { Move }
import ../rules/planner
import ../rules/scene { Scene }
import ../rules/scheme { Scheme }
import ../rules/season { Course, Night }
import ../words/news
import ../words/phrases
import ./curtain_call { Endings, Review }
import ./prompter { Prompter }
import ./steps { Steps }

pub view Choices(on.read) {
  <section class="choices" aria-label="Your choice" tabindex="-1">
    match evening.performance.next_cue() {
      some(:overture | :borrowing(0)) => <Welcome/>
      some(:borrowing(_)) => <Interruption
        title="Footsteps in the kitchen"
        detail="A shadow falls over the drawer."
        button="Sing on regardless"
      />
      some(:explanation(course)) => <Excuses course={course}/>
      some(:scheme) => <Schemes/>
      some(:homecoming(_)) => <Interruption
        title="The dishwasher has gone quiet"
        detail="Somebody is about to come back, and it's not a good moment."
        button="Make room"
      />
      some(:finale) => <Interruption
        title="Supper is over"
        detail="There's no more time for schemes."
        button="Sing the finale"
      />
      none => <CurtainDown on.read={on.read()}/>
    }
  </section>
}

// The second half of a double click would land on a choice that the player hasn't read.
fn choose(move: Move, click: PointerEvent) {
  if click.click_count <= 1 { play(move) }
}

fn play(move: Move) {
  evening.play(move)
  Window.scroll_into_view("stage")
}

view Welcome() {
  <h2>"Tonight, you're the prompter"</h2>
  <p>
    "The spoons are performing a tragedy, and the cook is making supper. Whenever a singer is borrowed, you'll explain it to the audience. The rest will scheme afresh, and you'll choose whose scheme gets the next scene. Once in each act, you may also give a prompt: whisper a passion to a singer, or slip one a prop."
  </p>
  <button class="cue" on.click={choose(:go_on, event)}>"Cue the tenor's high note"</button>
  for who in Singer.all {
    wants = phrases.desires(evening.scene.after.unmet_desires(who))
    <Bystander who={who} words="the {who.utensil} wants {wants}."/>
  }
}

view Interruption(title: Str, detail: Str, button: Str) {
  <h2>{title}</h2>
  <p>{detail}</p>
  <button class="cue" on.click={choose(:go_on, event)}>{button}</button>
  for who in Singer.all {
    <Bystander who={who} words={phrases.standing(who, evening.scene.after)}/>
  }
}

view CurtainDown(on.read) {
  <h2>"The curtain falls"</h2>
  <Endings opera={evening.performance}/>
  <div class="paper light"><Review opera={evening.performance}/></div>
  <button class="cue" on.click={on.read()}>"Read the libretto"</button>
  if Night.all.get(Int(evening.performance.night) + 1) is some(tomorrow) {
    <button
      class="ghost"
      on.click={
        evening.attend(tomorrow)
        Window.scroll_into_view("stage")
      }
    >
      "On to {tomorrow.day}"<Icon name={icons.arrow_right}/>
    </button>
  }
}

view Bystander(who: Singer, words: Str) {
  <div class="bystander" class.away={evening.scene.after.is_borrowed(who)}>
    <Portrait who={who} mood={blocking.resting_mood(who, evening.scene.after)}/>
    <p><b>{who.title}</b>" {words}"</p>
  </div>
}

view Excuses(course: Course) {
  who = evening.performance.night.errands[course].singer
  world = evening.scene.after

  <h2>"What has become of {who.title}?"</h2>
  <p>"The audience mustn't hear about the cook. What will you tell them?"</p>
  for excuse in Excuse.all {
    changes = news.of(Scene(:explanation(who, excuse), world))
    <button
      class="choice plain paper light"
      data-excuse={excuse.name}
      on.click={choose(:explain(excuse), event)}
    >
      <svg class="emblem" viewBox="-66 -130 132 134" aria-hidden="true">
        <StandIn who={who} excuse={excuse}/>
      </svg>
      <span class="wording">
        <strong>{phrases.excuse_name(excuse)}</strong>
        <span class="effects">
          if changes.is_empty() { "Nothing changes, for now." } else { {changes.join(" ")} }
        </span>
        <em>
          if season.has_homecoming(course) {
            {phrases.foreboding(excuse, who)}
          } else {
            "{who.title} won't be back before the finale."
          }
        </em>
      </span>
    </button>
  }
}

view Schemes() {
  live schemes = planner.schemes(evening.scene.after)

  if @schemes.is_empty() {
    <h2>"Nobody has a scheme"</h2>
    <button class="cue" on.click={choose(:go_on, event)}>"Send on the peas"</button>
  } else {
    <h2>"Whose scheme gets the next scene?"</h2>
  }
  for scheme in @schemes { <SchemeCard scheme={scheme}/> }

  // The key closes an open prompt if another tab moves.
  <Prompter key={evening.performance} opera={evening.performance} on.give={play(:prompt(value))}/>
  for who in Singer.all.filter(it => not @schemes.any(scheme => scheme.who == it)) {
    <Bystander who={who} words={phrases.idleness(who, evening.scene.after)}/>
  }
}

view SchemeCard(scheme: Scheme) {
  waiting = evening.scene.after.unmet_desires(scheme.who).filter(desire => desire != scheme.desire)

  <button
    class="choice plain paper light {scheme.who.name}"
    data-schemer={scheme.who.name}
    on.click={choose(:follow(scheme.who), event)}
  >
    <Portrait who={scheme.who} mood={blocking.mood_for(scheme.desire)}/>
    <span class="passion"><DesireIcon desire={scheme.desire}/></span>
    <span class="wording">
      <span class="motive">
        <strong>{scheme.who.title}</strong>
        " wants {phrases.desire(scheme.desire)}"
      </span>
      <Steps scheme={scheme}/>
      if not waiting.is_empty() {
        <em class="aside">"Also wants {phrases.desires(waiting)}."</em>
      }
    </span>
    if evening.performance.is_new_plan(scheme) { <span class="afresh">"New plan"</span> }
  </button>
}

view DesireIcon(desire: Desire) {
  match desire {
    :love(_) => <Icon name={icons.heart}/>
    :revenge(_) => <Icon name={icons.swords}/>
    :throne => <Icon name={icons.crown}/>
  }
}
