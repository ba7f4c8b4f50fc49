import ../rules/deeds { Deed }
import ../rules/opera

test "the news tells all that each scene changes" {
  evening = opera.directed(:monday, "death mestolo mestolo death dolcina")
  expect evening.scenes[1..].map(scene => between(scene.before, scene.after).join(" ")) == [
    "",
    "Dolcina swears revenge on Coltello. Dolcina no longer loves Zuppo.",
    "Forchetta falls for Mestolo.",
    "Mestolo and Forchetta are married. Meringa swears revenge on Forchetta.",
    "",
    "Mestolo and Forchetta are no longer married. Forchetta wears the crown. "
      + "Forchetta no longer loves Mestolo. Meringa no longer loves Mestolo.",
    "Dolcina has the vinegar.",
  ]
}

test "a grudge that's dropped is reported as forgiven" {
  before = World.opening()
  expect between(before, Deed.kneel(:forchetta).outcome(:coltello, before))
    == ["Forchetta forgives Coltello."]
}
