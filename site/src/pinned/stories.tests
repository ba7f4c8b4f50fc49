// Saves and links hold only moves, so a change to a deed or the planner can rewrite stories that
// people already have. These tests fail if it does. If that's meant, run repin.py.
import codec
import sha256
import test_tabs { BrowserTab, css, open_tab, wait }
import ../playing
import ../rules/cast { Singer }
import ../rules/critic
import ../rules/finale
import ../rules/opera { Opera }
import ../rules/planner
import ../rules/scene { Scene }
import ../rules/season { Night }
import ../rules/ticket { opera_of }
import ../words/directions
import ../words/news
import ../words/phrases
import ../words/repertoire { Entry }
import ../words/score { Verse, Voice }

// Each file is named for a link's code.
const librettos = embed "librettos/"

// Each line has a link's code, and fingerprints of its plot, of its libretto apart from the
// farewells, and of those.
const links: Str = embed "links.txt"

// Each line has a night, a fingerprint of the plots of many more evenings, and one of their news.
const nights: Str = embed "nights.txt"

fn curtain_call(evening: Opera) -> List<Text> {
  finale.endings(evening).map(ending => "{ending.who.title} {phrases.fate(ending)}")
    + ["Stars: {critic.stars(evening.night, evening.latest().after)}"]
}

fn name_of(voice: Voice) -> Text {
  if voice is :solo(who) { who.title } else { "Chorus of peas" }
}

fn verse_line(verse: Verse) -> Text { "  {name_of(verse.voice)}: {verse.couplet}" }

fn libretto(evening: Opera) -> List<Text> {
  sung = score.verses(evening)
  var lines = List<Text>()
  for i, scene in evening.scenes {
    lines.push("{i + 1}. {directions.title(scene)}")
    lines.push("  ({directions.direction(scene)})")
    for verse in sung[i] { lines.push(verse_line(verse)) }
    for change in news.of(scene) { lines.push("  * {change}") }
  }

  lines + curtain_call(evening)
}

// This has the schemes that were passed over too, since each is the next scene of some other link.
// It has no verses or news, so rewording those must leave it as it was.
fn plot(evening: Opera) -> List<Text> {
  var lines = List<Text>()
  for scene in evening.scenes {
    if scene.event is :deed(_) {
      for offer in planner.schemes(scene.before) {
        step = phrases.step(offer.deed, offer.desire)
        lines.push("{offer.who.title} wants {phrases.desire(offer.desire)}: {step}")
      }
    }

    lines.push(directions.title(scene))
    lines.push(directions.direction(scene))
  }

  lines + curtain_call(evening)
}

fn fingerprint(lines: [Text]) -> Text { codec.hex(sha256.sha256(lines.join("\n"))[..4]) }

fn pin(code: Str) -> Text {
  evening = opera_of(code)
  farewells = score.verses(evening)[evening.scenes.size - 1][..6].map(verse_line)
  rest = libretto(evening).filter(line => not farewells.has(line))
  "{code} {fingerprint(plot(evening))} {fingerprint(rest)} {fingerprint(farewells)}"
}

// A hash makes the choices, so that they don't depend on a library's random numbers.
fn drawn_evening(night: Night, number: Int) -> Opera {
  var evening = Opera(night)
  for byte in sha256.sha256("{night.name} {number}") {
    if evening.is_over() { break }
    moves = opera.moves_but_prompts(evening)
    expect evening.play(moves[Int(byte) % moves.size])
  }

  evening
}

fn pin_night(night: Night) -> Text {
  var plots = List<Text>(), reports = List<Text>()
  for number in 0..500 {
    evening = drawn_evening(night, number)
    plots.push(fingerprint(plot(evening)))
    reports.push(fingerprint(evening.scenes.map(scene => news.of(scene).join(" "))))
  }

  "{night.name} {fingerprint(plots)} {fingerprint(reports)}"
}

test "an old link's libretto is the same, word for word" {
  expect librettos.size == Night.all.size
  for (name, bytes) in librettos {
    expect libretto(opera_of(name.cut('.').0)) == bytes.utf8_lossy().lines().map(line => copy line)
  }
}

test "fifty old links for each night tell the stories that they did" {
  set_time_limit(120s)
  night = each(Night.all)
  pinned = links.lines().filter(line => line.starts_with(night.name))
  expect pinned.size == 50
  for line in pinned { expect pin(line.cut(' ').0) == line }
}

// This can't say which story has changed, but it notices a change that the links above are too few
// for.
test "five hundred more old links for each night have the plots and the news that they did" {
  set_time_limit(5m)
  night = each(Night.all)
  expect pin_night(night) == nights.lines()[Int(night)]
}

test "the pinned librettos have every deed in the repertoire" {
  var verbs = Set<Text>()
  for (name, _) in librettos {
    for scene in opera_of(name.cut('.').0).scenes {
      if scene.event is :deed(_) { verbs.add(directions.title(scene).split(' ').list()[1]) }
    }
  }

  expect verbs.size == Entry.all.size
}

// The direction, verses and news that the page prints in one place, run together.
fn script_shown(place: Str, tab: BrowserTab) -> Text {
  tab.texts(css("{place} .direction, {place} dt, {place} dd, {place} .news")).join(" ")
}

fn script_due(scene: Scene, verses: [Verse]) -> Text {
  words = verses.map(verse => "{name_of(verse.voice)} {verse.couplet.replace(" / ", " ")}")
  ([directions.direction(scene)] + words + news.of(scene)).join(" ")
}

test "a shared libretto prints its pinned story, and only those who sing have open mouths"
    with test_tabs {
  set_time_limit(120s)
  code = librettos[each(0..librettos.size)].0.cut('.').0
  evening = opera_of(code)
  tab = open_tab("/?libretto={code}")
  for i, verses in score.verses(evening) {
    plate = ".plate:nth-of-type({i + 1})"
    expect tab.texts(css("{plate} h4")) == ["{i + 1}. {directions.title(evening.scenes[i])}"]
    expect script_shown(plate, tab) == script_due(evening.scenes[i], verses)
    soloists = Singer.all.filter(who => verses.any(verse => verse.voice == :solo(who)))
    expect tab.count(css("{plate} .open-mouth")) == soloists.size
    for who in soloists {
      expect tab.count(css("{plate} [data-singer={who.name}] .open-mouth")) == 1
    }
  }

  expect tab.texts(css(".endings li")) == curtain_call(evening)[..6]
}

test "the stage prints each scene's verses, and its singers take just their turns" with test_tabs {
  set_time_limit(120s)
  evening = opera_of("monday-oifdoidoddoxfofoemodfo")
  sung = score.verses(evening)
  tab = open_tab("/")
  for i, move in evening.moves() {
    playing.play_move(tab, move)
    verses = sung[i + 1]
    expect script_shown(".stage", tab) == script_due(evening.scenes[i + 1], verses)
    var heard = List<(Voice, List<Text>)>()
    while tab.count(css(".singing")) > 0 {
      open_mouths = playing.drawn_with(".open-mouth", tab)
      expect open_mouths.size <= 1
      voice = open_mouths.first().map(who => Voice.solo(who)) else Voice.chorus
      turn = (voice, tab.texts(css(".verses .current dd")))
      if heard.last() != turn { heard.push(turn) }
      wait(2s)
    }

    expect heard.map(((voice, lines)) => Verse { voice, couplet: lines.join(" / ") }) == verses
  }
}
