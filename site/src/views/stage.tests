import test_tabs { css, open_tab, wait }
import ../playing { attend, open_after, play_code, scene_title }

with test_tabs

test "the peas sing a second intermezzo in a row" {
  tab = open_after("tuesday-oirfoemoddoxzoloefoo")
  wait(20s)
  expect scene_title(tab) == "Intermezzo" and tab.count(css(".singing")) == 0
  tab.click("Send on the peas")
  expect tab.count(css(".peas.singing")) == 1
}

test "only the verse that's being sung is marked" {
  tab = open_tab("/")
  for expected in ["Dolcina", "Zuppo"] {
    expect tab.texts(css(".verses .current dt")) == [expected]
    wait(5s)
  }

  expect tab.count(css(".verses .current")) == 0
}

type Step = play_on | undo | attend_friday

test "the stage sings whenever it shows another scene, and only then" {
  set_time_limit(120s)
  tab = open_tab("/")
  place = css(".masthead cite, .surtitles h2, .forecast")
  for _ in 0..3 {
    wait(20s)
    before = tab.texts(place)
    match each(Step.all) {
      :play_on => tab.click(css(".cue, .choice:first-of-type"))
      :undo => if not tab.is_disabled("Undo") { tab.click("Undo") }
      :attend_friday => attend(tab, :friday)
    }

    expect (tab.count(css(".singing")) > 0) == (tab.texts(place) != before)
  }
}

test "a prompt's picture has the prompter's box, and the whisper or the prop" {
  (code, part) = each(
    ("monday-oxarf", ".prompters-box .whisper .love"),
    ("monday-oxvrm", ".prompters-box .whisper .revenge"),
    ("monday-oxtr", ".prompters-box .whisper .throne"),
    ("monday-oxprh", ".prompters-box .arm"),
  )
  tab = open_after(code)
  expect tab.count(css(part)) == 1 and tab.count(css(".whisper, .arm")) == 1
  playing.play(tab, "dolcina")
  expect tab.count(css(".prompters-box")) == 0
  tab.click("Libretto")
  expect tab.count(css(".plate:nth-of-type(4) {part}")) == 1
    and tab.count(css(".prompters-box")) == 1
}

test "the finale's picture, verses, list and stars all fit a window of 1280 by 800" {
  set_time_limit(120s)
  tab = open_tab("/")
  tab.resize(1280, 800)
  play_code(
    tab,
    each(
      "monday-oxpdsddoxfozafrfoefomoxvmfmommo",
      "tuesday-oimmoxdodzoilodoeoorro",
      "friday-oxffoilozzoxdodoipmcroffo",
      "saturday-oeldoxdoddoezozoemomzo",
    ),
  )
  wait(1s)
  for part in [css(".masthead"), css(".tableau"), css(".verses"), css(".endings"), css(".stars")] {
    box = tab.bounding_box(part)
    expect box.y >= 0.0 and box.y + box.height <= 800.0
  }
}

test "on a phone, the finale doesn't scroll sideways, on stage or in the libretto" {
  set_time_limit(120s)
  tab = open_tab("/")
  tab.resize(360, 740)
  play_code(tab, "sunday-oirroimomzoezozoxooddo")
  expect tab.count(css(".verses dt")) == 7 and not tab.overflows_horizontally(css("html"))
  tab.click("Read the libretto")
  expect not tab.overflows_horizontally(css("html"))
}
