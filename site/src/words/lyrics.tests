import ../rules/finale { Besides }

fn all_fates() -> List<Fate> {
  var fates: List<Fate> = [:ghost, :jailed, :crowned, :thwarted(:throne), :untroubled]
  for excuse in Excuse.all {
    for besides in Besides.all { fates.push(:missing(excuse, besides)) }
  }

  for other in Singer.all {
    fates.extend([:married(other), :avenged(other)])
    fates.extend([:thwarted(:love(other)), :thwarted(:revenge(other))])
    for doer in Singer.all { fates.push(:forestalled(other, doer)) }
  }

  fates
}

// The characters that some words name, in the order that they're first named.
fn named_in(words: Str) -> List<Singer> {
  Singer.all
    .filter(who => words.contains(who.title))
    .sorted_by(who => words.cut_text(who.title).0.size)
}

test "no two farewells have the same words" {
  couplets = Singer.all.flat_map(who => all_fates().map(fate => farewell(who, fate)))
  expect Set.of(couplets).size == couplets.size
}

test "a farewell is a couplet, and names just those whom its ending names, in the same order" {
  who = each(Singer.all)
  for fate in all_fates() {
    couplet = farewell(who, fate)
    expect couplet.split('/').list().size == 2
    named = if fate is :missing(_, _) {
      [who]
    } else {
      named_in(phrases.fate(Ending { who, fate }))
    }

    expect named_in(couplet) == named
  }
}

// A farewell has to have one of these.
table telltales(fate: Fate) -> List<Text> {
  :missing(:exile, _)       => ["exiled"]
  :missing(:enchantment, _) => ["enchanted"]
  :missing(:death, _)       => ["presumed"]
  :ghost                    => ["dead"]
  :jailed                   => ["jail"]
  :crowned                  => ["i reign"]
  :married(_)               => ["married", "wed"]
  :avenged(_)               => ["revenge"]
  :forestalled(_, _)        => ["meant to", "planned", "owed", "sought", "sworn", "swore"]
  :thwarted(:love(_))       => ["wed", "bride", "propose"]
  :thwarted(:revenge(_))    => ["venge"]
  :thwarted(:throne)        => ["throne"]
  :untroubled               => ["polish"]
}

test "a farewell tells of its ending, and says 'still' just for what's still wanted" {
  who = each(Singer.all)
  for fate in all_fates() {
    couplet = farewell(who, fate).lower_ascii()
    expect telltales(fate).any(word => couplet.contains(word))
    if fate is not :missing(_, _) { expect couplet.contains("still") == (fate is :thwarted(_)) }
  }
}

test "the peas sing of a real death, or of a reign, just when the absentee's ending has one" {
  who = each(Singer.all)
  for fate in all_fates() {
    :missing(_, besides) = fate else continue
    expect farewell(who, fate).contains("really dead") == (besides == :ghost)
    expect farewell(who, fate).contains("reigns") == (besides == :monarch)
  }
}

test "whoever's revenge was seen to by another gives that other the deed" {
  couplet = farewell(each(Singer.all), :forestalled(enemy: :mestolo, doer: :dolcina))
  expect ["did", "served it", "saw to that", "beat me to it"].any(
    deed => couplet.contains("Dolcina {deed}")
  )
}

test "Zuppo's name is filled out to keep the meter" {
  expect farewell(:coltello, :married(:meringa)).starts_with("I've wed Meringa! Raise")
  expect farewell(:coltello, :married(:zuppo)).starts_with("I've wed young Zuppo! Raise")
}
