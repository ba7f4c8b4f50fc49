// Tests of the page as a whole. Those of one part of it are beside that part.
import test_tabs { css, open_tab }
import ./playing { attend, play, scene_title }
import ./rules/critic
import ./rules/season { Night }

with test_tabs

test "every night can be played to a finale that names each singer once" {
  set_time_limit(120s)
  tab = open_tab("/")
  for night in Night.all {
    attend(tab, night)
    play(tab, critic.winning_choices(night))
    tab.click("Sing the finale")
    expect tab.texts(css(".endings b")).join(" ")
      == "Zuppo Dolcina Mestolo Coltello Forchetta Meringa"
  }
}

test "the page fits a phone, and each choice brings the stage back into view" {
  set_time_limit(120s)
  tab = open_tab("/")
  tab.resize(360, 740)
  play(tab, "exile meringa")
  expect tab.bounding_box(css(".tableau")).y >= 0.0
  expect not tab.overflows_horizontally(css("html"))
  tab.click("Libretto")
  expect not tab.overflows_horizontally(css("html"))
}

test "random clicking breaks nothing" {
  set_time_limit(120s)
  open_tab("/").run_random_steps(60)
}

test "the example in README.md plays as it's shown" {
  tab = open_tab("/")
  tab.click("Cue the tenor's high note")
  expect scene_title(tab) == "The Hand takes Zuppo"
  tab.click(css(".choice strong", text: "Exile"))
  expect tab.texts(css(".news")) == ["Dolcina sets her heart on the throne."]
  for title in ["Forchetta fetches the vinegar", "Forchetta poisons Coltello"] {
    tab.click(css(".motive", text: "Forchetta wants revenge on Coltello"))
    expect scene_title(tab) == title
  }

  tab.click("Libretto")
  tab.click("Copy a link")
  expect tab.copied() is some(link) and link.ends_with("/?libretto=monday-oxff")
  tab.click("Stage")
  expect scene_title(tab) == "Forchetta poisons Coltello"
}
