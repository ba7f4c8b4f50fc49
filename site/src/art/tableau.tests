import test_tabs { css, open_tab }
import ../playing { attend, drawn_with, play, scene_title }
import ../rules/critic

with test_tabs

test "the curtain rises on the whole company, with the ladle as king" {
  tab = open_tab("/")
  expect tab.count(css(".figure")) == 6
  expect tab.count(css(".crown")) == 1 and tab.count(css("[data-singer=mestolo] .crown")) == 1
}

test "the picture shows who is married, who is crowned and who is in jail" {
  tab = open_tab("/")
  attend(tab, :friday)
  play(tab, critic.winning_choices(:friday))
  expect drawn_with(".ring", tab) == [:mestolo, :meringa]
  expect drawn_with(".crown", tab) == [:mestolo]
  expect drawn_with(".toast-rack", tab) == [:zuppo]
}

test "the crown changes heads in the scene of the coup" {
  tab = open_tab("/")
  attend(tab, :friday)
  play(tab, "exile dolcina dolcina exile dolcina")
  expect scene_title(tab) == "Dolcina overthrows Mestolo"
  expect drawn_with(".crown", tab) == [:dolcina] and drawn_with(".sword", tab) == [:dolcina]
}
