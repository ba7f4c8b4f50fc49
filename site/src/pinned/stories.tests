// Saves and links hold only moves, so a change to a deed or the planner can rewrite stories that
// people already have. These tests fail if it does. If that's meant, run repin.py.
import codec
import sha256
import ../rules/critic
import ../rules/finale
import ../rules/opera { Opera }
import ../rules/planner
import ../rules/season { Night }
import ../rules/ticket
import ../words/directions
import ../words/news
import ../words/phrases
import ../words/repertoire { Entry }
import ../words/score

// Each file is named for a link's code.
const librettos = embed "librettos/"

// Each line has a link's code, a fingerprint of its plot, and one of its whole libretto.
const links: Str = embed "links.txt"

fn opera_of(code: Str) -> Opera { ticket.decode(code) else panic("an old link is refused") }

fn curtain_call(evening: Opera) -> List<Text> {
  finale.endings(evening).map(ending => "{ending.who.title} {phrases.fate(ending)}")
    + ["Stars: {critic.stars(evening.night, evening.latest().after)}"]
}

fn libretto(evening: Opera) -> List<Text> {
  sung = score.verses(evening)
  var lines = List<Text>()
  for i, scene in evening.scenes {
    lines.push("{i + 1}. {directions.title(scene)}")
    lines.push("  ({directions.direction(scene)})")
    for verse in sung[i] {
      singer = if verse.voice is :solo(who) { who.title } else { "Chorus of peas" }
      lines.push("  {singer}: {verse.couplet}")
    }

    for change in news.between(scene.before, scene.after) { lines.push("  * {change}") }
  }

  lines + curtain_call(evening)
}

// This has the schemes that were passed over too, since each is the next scene of some other link.
fn plot(evening: Opera) -> List<Text> {
  var lines = List<Text>()
  for scene in evening.scenes {
    if scene.event is :deed(_) {
      for offer in planner.schemes(scene.before) {
        step = phrases.step(offer.deed, offer.desire)
        lines.push("{offer.who.title} wants {phrases.desire(offer.desire)}: {step}")
      }
    }

    lines.push(directions.title(scene))
    lines.append(news.between(scene.before, scene.after))
  }

  lines + curtain_call(evening)
}

fn fingerprint(lines: [Text]) -> Text { codec.hex(sha256.sha256(lines.join("\n"))[..4]) }

fn pin(code: Str) -> Text {
  evening = opera_of(code)
  "{code} {fingerprint(plot(evening))} {fingerprint(libretto(evening))}"
}

test "an old link's libretto is the same, word for word" {
  expect librettos.size == Night.all.size
  for (name, bytes) in librettos {
    expect libretto(opera_of(name.cut('.').0)) == bytes.utf8_lossy().lines().map(line => copy line)
  }
}

test "fifty old links for each night tell the stories that they did" {
  set_time_limit(120s)
  night = each(Night.all)
  pinned = links.lines().filter(line => line.starts_with(night.name))
  expect pinned.size == 50
  for line in pinned { expect pin(line.cut(' ').0) == line }
}

test "the pinned librettos have every deed in the repertoire" {
  var verbs = Set<Text>()
  for (name, _) in librettos {
    for scene in opera_of(name.cut('.').0).scenes {
      if scene.event is :deed(_) { verbs.add(directions.title(scene).split(' ').list()[1]) }
    }
  }

  expect verbs.size == Entry.all.size
}
