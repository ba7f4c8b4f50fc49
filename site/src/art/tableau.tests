import test_tabs { css, open_tab }
import ../playing { attend, drawn_with, open_after, play, scene_title, steps_of }
import ../rules/critic

with test_tabs

test "the curtain rises on the whole company, with the ladle as king" {
  tab = open_tab("/")
  expect tab.count(css(".figure")) == 6
  expect tab.count(css(".crown")) == 1 and tab.count(css("[data-singer=mestolo] .crown")) == 1
}

test "the picture shows who is married, who is crowned and who is in jail" {
  tab = open_tab("/")
  attend(tab, :friday)
  play(tab, critic.winning_choices(:friday))
  expect drawn_with(".ring", tab) == [:mestolo, :meringa]
  expect drawn_with(".crown", tab) == [:mestolo]
  expect drawn_with(".toast-rack", tab) == [:zuppo]
}

test "the crown changes heads in the scene of the coup" {
  tab = open_tab("/")
  attend(tab, :friday)
  play(tab, "exile dolcina dolcina exile dolcina")
  expect scene_title(tab) == "Dolcina overthrows Mestolo"
  expect drawn_with(".crown", tab) == [:dolcina] and drawn_with(".sword", tab) == [:dolcina]
}

test "a prisoner is drawn in the toast rack until he escapes" {
  tab = open_after("monday-oxvmlmmoelo")
  expect drawn_with(".toast-rack", tab) == [:coltello]
  expect steps_of(:coltello, tab)[0] == "Escape from jail"
  play(tab, "coltello")
  expect scene_title(tab) == "Coltello escapes"
  expect tab.texts(css(".verses dt")) == ["Coltello", "Chorus of peas"]
  expect tab.texts(css(".news")) == ["Coltello is out of jail."]
  expect drawn_with(".toast-rack", tab).is_empty()
}
