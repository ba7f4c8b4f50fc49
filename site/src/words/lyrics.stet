// Every couplet in the opera. A slash divides its two lines. score.stet decides who sings which.
import ../rules/cast { Desire, Excuse, Singer }
import ../rules/deeds { Deed }
import ../rules/finale { Ending, Fate }
import ../rules/prompts { Prompt }
import ./phrases

pub const overture_soprano =
  "We two shall lie together, spoon in spoon! / Oh, promise that you won't be leaving soon."

pub const overture_tenor =
  "No power above could tear me from this drawer! / I swear that I shall stay forever mo—"

pub const intermezzo =
  "While no one has a plot, and no one's pleased, / we fill the time. We hope you are appeased."

// What a character sings while preparing for something.
pub table ambition(who: Singer, desire: Desire) -> Str {
  :zuppo     | :love(_)    => "My bowl is deep, and deeper yet my heart! / No soup on earth shall keep us two apart."
  :zuppo     | :revenge(_) => "I've simmered long. I've borne the heat and toil. / Now look, you villain: I have reached the boil!"
  :zuppo     | :throne     => "I've seen the world, from saucepan down to sink. / I'd make a rather handsome king, I think."
  :dolcina   | :love(_)    => "They measure me in level little scoops, / but I have love enough for twenty soups."
  :dolcina   | :revenge(_) => "You took me for a sweet and dainty thing. / One lump or two? Come, see how hard I swing."
  :dolcina   | :throne     => "Too small to rule, they say? I must demur. / It only takes a teaspoon for a stir."
  :mestolo   | :love(_)    => "Though old and dented, drooping at the rim, / I find that I am loving to the brim."
  :mestolo   | :revenge(_) => "Revenge, they say, is best when it is cold. / I serve it by the pint, if truth be told."
  :mestolo   | :throne     => "A ladle's born to serve, or so they say. / I've tried it, and I'd rather they obey."
  :coltello  | :love(_)    => "They call me blunt, and cold, and underbred, / but oh, what tenderness I have to spread!"
  :coltello  | :revenge(_) => "I have no point, as everyone has said. / I'll have to flatten you with spite instead."
  :coltello  | :throne     => "I've buttered up my betters all my life. / Now let the drawer be governed by a knife!"
  :forchetta | :love(_)    => "I swore off love. I'm prickly by design. / And yet I long to murmur, “I am tine.”"
  :forchetta | :revenge(_) => "I have four points to make, and each is keen. / I'll make them all in one alarming scene."
  :forchetta | :throne     => "Forever laid upon the left, ignored! / Tonight I take the center of the board."
  :meringa   | :love(_)    => "My heart is light as egg white when it speaks: / it foams, it swells, it stands in stiffened peaks!"
  :meringa   | :revenge(_) => "I've curdled better cream than you, my sweet. / There's no one in this drawer I cannot beat."
  :meringa   | :throne     => "A kingdom's like a batter, full of lumps. / It wants a whisk, and several hearty thumps."
}

// These take the place of an ambition that the audience has heard already.
pub const reprises: List<Text> = [
  "One further step! My plan is nearly ripe. / I gleam with it. I scarcely need a wipe.",
  "How softly I must creep, how hushed my cry! / (I'll sing that once again, but twice as high.)",
  "The plot, like gravy, thickens as I go. / Tell no one, gentle patrons, what you know.",
  "Be quick, be quick, before the cook returns! / While someone's making toast, my spirit burns.",
]

// What the doer sings. A deed that has nothing here is sung to the doer's ambition.
pub table calls(deed: Deed) -> List<Text> {
  :fetch(_)    => []
  :steal(_, _) => ["I'm just a napkin, folded, flat and meek. / Ignore the fact that napkins do not speak."]
  :serenade(_) => [
    "I see myself in you, though upside down! / Oh, smile on me, and I shall see a frown.",
    "Come share my slot, and leave the rest to rust! / We're not a matching set, but love we must.",
    "O stainless one! O paragon of steel! / Lie next to me at every single meal.",
  ]
  :bewitch(_)  => [
    "One golden drop, as slow as it is true, / and you are stuck on me, and I on you.",
    "By bee and blossom, sticky lid and jar, / adore me now, whoever's love you are!",
  ]
  :kneel(_)    => [
    "Behold, I bend! It's bad for me, I know. / Forgive me, and I'll straighten up and go.",
    "My name is tarnished, and the fault is mine. / One word from you could still restore my shine.",
  ]
  :wed(_)      => [
    "For butter or for worse, till rust us part, / I offer you my handle and my heart.",
    "With this, a napkin ring, I do thee wed, / in thick soup and in thin, and daily bread.",
    "Quick, say the vows, before the drawer slides out! / A long engagement's risky hereabout.",
  ]
  :insult(_)   => ["You're plated! You're the kind that comes for free! / Your mother was a spork, it's plain to see."]
  :duel(_)     => ["On guard! This blade has run an olive through, / and now it comes to do the same to you."]
  :poison(_)   => [
    "A toast, dear friend! Drink deep, and do not halt. / It's quite a famous vintage. It is malt.",
    "You're looking dry. Allow me, take a sip. / It's only dressing. Mind you do not drip.",
  ]
  :denounce(_) => ["See here! “Two leeks, a lemon, and some thyme.” / A cipher! And the proof of monstrous crime!"]
  :haunt(_)    => [
    "I am the rattle that you hear at night, / the thing that jams the drawer and holds it tight!",
    "Did you suppose that I was cleared away? / I am the stain that's here, my dear, to stay.",
  ]
  :rescue(_)   => ["Get underneath this napkin, and be quick! / We'll leave as laundry. It's the oldest trick."]
  :escape      => ["No toast rack made can hold a soul like me! / Now heave, my friends! Now heave, each loyal pea!"]
  :rally       => [
    "O peas! Too long they've chased you round the plate! / Roll out with me, and be a mighty state!",
    "Friends, legumes, countrymen! I pledge you these: / no mash, no mint, and everlasting peas!",
  ]
  :crown       => ["An empty throne! A crown without a head! / I'll mind it for a while, until I'm dead."]
  :usurp(_)    => ["Your date has passed! It's printed on the lid! / Hand me the crown, and do as you are bid."]
}

// What's sung back, by the deed's target or else by the chorus.
pub table responses(deed: Deed) -> List<Text> {
  :fetch(:sword)   => ["The cocktail sword! Last drawn on New Year's Eve! / There still are cherries who have cause to grieve."]
  :fetch(:vinegar) => ["The vinegar! We shudder in our pods. / That's not for salad. Help us, kitchen gods!"]
  :fetch(:honey)   => ["The honey! Oh, we know how this will end: / most stickily, for lover and for friend."]
  :fetch(:letter)  => ["The shopping list! In such a dreadful scrawl, / it might accuse just anyone at all."]
  :fetch(:cloak)   => ["But who is this, in linen, tall and strange? / We watched it dress, yet marvel at the change."]
  :steal(_, _)     => ["Good evening, napkin. What a pleasant chat. / Now, I was holding something. Where is that?"]
  :serenade(_)     => [
    "What voice is this, that sets me all a-ring? / I'm yours! I'm yours! You hardly had to sing.",
    "I've known you since the day we left the store, / and never saw how well you shine before.",
  ]
  :bewitch(_)      => [
    "How odd. I had some other plan, I'm sure. / But you're so sweet! I do not want a cure.",
    "I drip, I swoon, I cling, I am undone! / Whatever is your name, my only one?",
  ]
  :kneel(_)        => ["Oh, do get up. I've let it soak all night, / and now the grudge wipes off. It's quite all right."]
  :wed(_)          => [
    "I do! I do! Let all the glasses clink! / I'll follow you forever, to the sink.",
    "I will! And may we have, if fate approves, / six little egg spoons, each with both our grooves.",
  ]
  :insult(_)       => ["A spork! A spork! I'll have your hide for that, / at dawn, with seconds, on the table mat!"]
  :duel(victim)    => [last_words(victim)]
  :poison(victim)  => [last_words(victim)]
  :denounce(_)     => ["I never met those leeks! It's all a lie! / Must I, like toast, be racked until I'm dry?"]
  :haunt(_)        => ["That clink! That dreadful clink! It's in my head! / Why can't the dead in opera stay dead?"]
  :rescue(_)       => ["O freedom! O the sweet and open air! / Though I have crumbs just simply everywhere."]
  :escape          => ["We push, we roll, we squash against the bars! / Go free! And kindly overlook our scars."]
  :rally           => [
    "Hurrah! We are as like as we can be, / and back whoever spoke most recently!",
    "We're green, we're keen, we're easily impressed! / Of all today's usurpers, you're the best!",
  ]
  :crown           => ["Long live the crown, and what may be below! / We always liked you best, we'll have you know."]
  :usurp(_)        => ["Deposed! And by a garnish, and some veg! / I'll be avenged, I swear it by my edge."]
}

table last_words(who: Singer) -> Str {
  :zuppo     => "I die! I cool! A skin forms over all! / I die! (I'll die again at curtain call.)"
  :dolcina   => "Like sugar in the tea, I fade from view. / Remember me whenever you should brew."
  :mestolo   => "I'm drained. The final helping has been poured. / Go, hang me on my hook. I was your lord."
  :coltello  => "So this is how it ends. I might have known: / I fall, as always, with the butter down."
  :forchetta => "The road divides. I see the setting sun. / Go, stick a fork in me, for I am done."
  :meringa   => "I sink, as does a soufflé in a draft. / Beaten! At last! And at my chosen craft!"
}

// What a singer sings on being prompted. Each kind needs a couplet for every act, so that none is
// heard twice.
pub table asides(prompt: Prompt) -> List<Text> {
  :whisper(_, :love(_))    => [
    "What's that? Speak up! In love? With whom? Oh, my! / I always was. I'd just forgotten why.",
    "A little voice, from somewhere near the floor, / has told me whom I'm dying to adore.",
    "My heart's aflame! It says so in the script. / Stand back, for I am melting. There, I dripped.",
  ]
  :whisper(_, :revenge(_)) => [
    "They said I'm what? And right behind my back? / I'll see that scoundrel rusting on the rack!",
    "I'm told I'm furious. Why, so I am! / I'll spread my foe on toast, as thin as jam.",
    "Line, please? Ah, “Vengeance!” Thank you. Yes, of course. / I'll serve it piping hot, with extra sauce.",
  ]
  :whisper(_, :throne)     => [
    "Who, me? The throne? I couldn't. Well, I could. / And now you mention it, I think I should.",
    "The floorboards murmur that I'm born to reign. / I'd hate to make them tell me so again.",
    "Is that the voice of Fate, so hoarse and low? / It says, “The crown, you fool!” And off I go.",
  ]
  :slip(_, _)              => [
    "Why, what is this, that's poking at my shin? / The very thing! And now I can begin.",
    "I've had this all along. You saw no arm. / I only keep it by me for its charm.",
    "Some toil and rummage, hunting high and low. / I find that things come up from down below.",
  ]
}

// What a witness sings as the hand comes down.
pub table gasp(witness: Singer) -> Str {
  :zuppo     => "The Hand! I know that grip, that dreadful thumb! / Keep singing, everyone. Or, failing, hum."
  :dolcina   => "Come back! We had not finished the duet! / We haven't even reached the high note yet!"
  :mestolo   => "Five fingers from the heavens! Woe and dread! / And all our finest lines are left unsaid."
  :coltello  => "How shocking. How appalling. What a blow. / Is anybody using that slot, though?"
  :forchetta => "Again! And in the middle of a bar! / Does no one up there know just who we are?"
  :meringa   => "I saw it in the custard: one must go! / I might have said. I only thought you'd know."
}

pub const any_gasp =
  "The Hand! The Hand! Lie low, and do not roll! / It takes the singer, and it spares the bowl."

pub table proclamations(excuse: Excuse) -> List<Text> {
  :exile       => [
    "Banished! Beyond the toaster and the tiles, / to wander on the countertop for miles!",
    "Exiled! By an extremely real decree, / to where the faucet meets the soapy sea!",
  ]
  :enchantment => [
    "Bewitched! And wafted upward by a spell! / That was no hand. We saw it very well.",
    "Transformed into a swan, and flown away! / It happens in this kitchen every day.",
  ]
  :death       => [
    "Dead! Dead and drowned, and never to be found! / Please disregard that distant clinking sound.",
    "Deceased! Quite suddenly, and upward too! / A thing that opera singers often do.",
  ]
}

// What the absentee's dearest sings on hearing the excuse.
pub table laments(excuse: Excuse) -> List<Text> {
  :exile       => [
    "If crowns can banish, crowns can call you home. / I'll take the throne, by all my nickel chrome!",
    "What law is this, that casts the best aside? / I'll rule this drawer myself, and fling it wide!",
  ]
  :enchantment => [
    "A little of the spell has splashed on me. / Why, who's that gorgeous creature that I see?",
    "I ought to weep, but magic's in the air, / and someone's looking lovely over there.",
  ]
  :death       => [
    "No accident was this! I know who smiled. / My grief is stainless, and my wrath is wild!",
    "I'll weep until I rust, and when I'm through, / I know who did it. Yes, I do mean you.",
  ]
}

// These take the place of an exile's laments when the dearest has the throne already, whether as
// monarch or as consort.
pub const vows_to_keep: List<Text> = [
  "Get up, it seems, and someone clears your place! / I'll keep this throne, and sit tight, just in case.",
  "Let others roam! The throne I have, I'll hold. / I'm stuck to it like oatmeal, three days old.",
  "So that's what comes of travel! Here I stay, / baked on the throne, and never scrubbed away.",
]

// What a singer sings on coming back from the dishwasher.
pub table entrances(excuse: Excuse) -> List<Text> {
  :exile       => [
    "I've crossed the boiling seas, the rinse, the dry! / And who should rule this drawer, I ask, but I?",
    "From foreign racks I come to claim my own! / Excuse the drips. Now, which way is the throne?",
  ]
  :enchantment => [
    "I wake! The spell dissolves in lemon steam! / And you, whoever you may be: my dream!",
    "The charm is rinsed away! I blink, I see, / and love the very first in front of me!",
  ]
  :death       => [
    "I live! I'm warm! I'm cleaner than before! / And you look far too cozy in my drawer.",
    "Not dead, but only on the lower rack! / I notice who's not glad to have me back.",
  ]
}

// These take the place of an exile's entrances when the exile has the throne already.
pub const entrances_to_keep: List<Text> = [
  "I'm home to keep my throne, and keep it warm! / I'm piping hot, and in the finest form.",
  "They rinsed me, but the royalty stayed on. / I'll keep this throne as if I'd never gone!",
]

pub table greetings(excuse: Excuse) -> List<Text> {
  :exile       => [
    "You're home! So soon! We said it was for life. / How nice. We were just running low on strife.",
    "Ah. Welcome back. We really meant to write. / You won't be staying, surely, overnight?",
  ]
  :enchantment => [
    "Who, me? I only happened to stand here. / You're dripping on my handle. Oh. Oh dear.",
    "How flattering. How sudden. And how wet. / I don't believe we've properly, well, met.",
  ]
  :death       => [
    "Alive! Well, well. We've had the wake, you know. / We ate the sandwiches an hour ago.",
    "You're looking well, considering you're dead. / We've let your slot. A chopstick's there instead.",
  ]
}

// Everyone has words of their own for each ending, so that no two farewells in a finale are alike.
// Those for an absentee are the chorus's. A couplet mustn't say more than its ending does: a
// revenge may have been a jailing, and a spouse may be in the dishwasher.
pub table farewell(who: Singer, fate: Fate) -> Text {
  _          | :missing(:exile, :nothing)       => "We'll take {name(who)}'s bow: {who.they}'s exiled still, / and sends {who.their} love from somewhere past the grill."
  _          | :missing(:enchantment, :nothing) => "Excuse {name(who)}, still enchanted, please. / Until the spell has drained, you get the peas."
  _          | :missing(:death, :nothing)       => "We mourn {name(who)}, dead, or so presumed, / and, when the cycle ends, to be exhumed."
  _          | :missing(:exile, :ghost)         => "Our poor {name(who)}'s exiled, and what's more, / was really dead before {who.they} left the drawer."
  _          | :missing(:enchantment, :ghost)   => "It's true {name(who)} is enchanted, but / {who.they}'s really dead as well. The case is shut."
  _          | :missing(:death, :ghost)         => "We had presumed {name(who)} dead, for show. / It turns out that {who.they}'s really dead. Oh, no."
  _          | :missing(excuse, :monarch)       => "Our dear {name(who)}, though {phrases.excused(excuse)}, reigns, / and gurgles {who.their} decrees along the drains."

  :zuppo     | :ghost                           => "I'm dead, but I'm a tenor, so I'll stay / and die once more, and hold it on an A."
  :dolcina   | :ghost                           => "I'm dead, my dears, and lighter than before: / a level teaspoonful of ghost, no more."
  :mestolo   | :ghost                           => "I'm dead. I hoped for gravy. It's a grave. / It's all that I can do to float and wave."
  :coltello  | :ghost                           => "A ghost is just a knife too thinly spread. / You see right through me, now that I am dead."
  :forchetta | :ghost                           => "I'm out of tine. I'm dead, and rather pale. / It's dull, when there is nothing to impale."
  :meringa   | :ghost                           => "All white, all air, and dead without a pang, / I have become, at last, my own meringue."

  :zuppo     | :jailed                          => "In jail! A soup spoon, filed away like toast! / Of all the bars I've sung, these hurt the most."
  :dolcina   | :jailed                          => "I'm left to steep in jail, and far too long. / I warn you, I'll be bitter, and quite strong."
  :mestolo   | :jailed                          => "In jail I droop, a ladle past his prime. / I once served punch, and now I'm serving time."
  :coltello  | :jailed                          => "The toast rack is my jail. A bitter joke: / it's where I used to butter better folk."
  :forchetta | :jailed                          => "They've stuck a fork in jail. I'm doing tine, / and can't tell which are bars, and which are mine."
  :meringa   | :jailed                          => "They've whisked me off to jail, and I'm enraged. / A cage is what I am! And now I'm caged!"

  :zuppo     | :crowned                         => "I reign! And by my first and best decree, / the soup shall henceforth come and visit me."
  :dolcina   | :crowned                         => "I reign, the smallest spoon in all the drawer! / You all may curtsy. Lower. I shall pour."
  :mestolo   | :crowned                         => "I reign, and I shall ladle out the law / in lumps, lukewarm, and in the middle raw."
  :coltello  | :crowned                         => "I reign! Now you shall butter me, and quick. / Go right out to the crusts, and lay it thick."
  :forchetta | :crowned                         => "I reign! And forks, long left to bear the slight, / shall from today be always in the right."
  :meringa   | :crowned                         => "I reign! I've risen, and I shall not fall, / provided no one slams the drawer at all."

  :zuppo     | :married(spouse)                 => "I'm married to {name(spouse)}! Bang the pot! / I'm in the soup for life, and like it hot."
  :dolcina   | :married(spouse)                 => "I've gone and wed {name(spouse)}! Tea for two! / I only came to stir, and said, “I do.”"
  :mestolo   | :married(spouse)                 => "Though dented, I'm {name(spouse)}'s married man. / I'll dish out bliss as thickly as I can."
  :coltello  | :married(spouse)                 => "I've wed {name(spouse)}! Raise the loving cup! / For once, I've landed with the butter up."
  :forchetta | :married(spouse)                 => "I took a stab at marriage, and it stuck: / I've wed {name(spouse)}. Wish the poor thing luck."
  :meringa   | :married(spouse)                 => "I've whisked {name(spouse)} off, and we are wed. / “Fold gently till combined,” the parson said."

  :zuppo     | :avenged(enemy)                  => "I've had revenge, {name(enemy)}! It was sweet, / with just a hint of leek, and lots of heat."
  :dolcina   | :avenged(enemy)                  => "I've had revenge, {name(enemy)}, by the cup. / I took it with my little finger up."
  :mestolo   | :avenged(enemy)                  => "I've served {name(enemy)} my revenge, ice cold. / The portion was as large as I could hold."
  :coltello  | :avenged(enemy)                  => "Revenge is mine, {name(enemy)}! I can boast / that I, a butter knife, have made you toast."
  :forchetta | :avenged(enemy)                  => "I took revenge, {name(enemy)}, and I won. / I've prodded you to check, and you are done."
  :meringa   | :avenged(enemy)                  => "I've had revenge, and whipped {name(enemy)} well. / One has to break some eggs. Excuse the shell."

  :zuppo     | :forestalled(enemy, doer)        => "I meant to cook {name(enemy)}'s goose, but no: / {name(doer)} did it. I was on too low."
  :dolcina   | :forestalled(enemy, doer)        => "I'd planned revenge, {name(enemy)}, after tea, / but then {name(doer)} did it. Don't thank me."
  :mestolo   | :forestalled(enemy, doer)        => "I owed {name(enemy)} vengeance by the vat, / but then {name(doer)} served it. That was that."
  :coltello  | :forestalled(enemy, doer)        => "I sought revenge, {name(enemy)}, but I'm blunt: / {name(doer)} did the deed, and cut in front."
  :forchetta | :forestalled(enemy, doer)        => "I'd sworn revenge, {name(enemy)}, but I find / {name(doer)} saw to that. How very kind."
  :meringa   | :forestalled(enemy, doer)        => "I swore to beat {name(enemy)} by and by; / {name(doer)} beat me to it. I could cry."

  :zuppo     | :thwarted(:love(beloved))        => "I still would wed {name(beloved)}! Hear me pine! / There's soup for two, and both the bowls are mine."
  :dolcina   | :thwarted(:love(beloved))        => "Still hoping that {name(beloved)} will propose, / I warmed the pot so long ago, it froze."
  :mestolo   | :thwarted(:love(beloved))        => "To wed {name(beloved)} still is all my wish. / I hang here, full of love, without a dish."
  :coltello  | :thwarted(:love(beloved))        => "I long to wed {name(beloved)}, and I still / go soft, like butter on a windowsill."
  :forchetta | :thwarted(:love(beloved))        => "I'm pining still to be {name(beloved)}'s bride. / I'm really very smooth, the other side."
  :meringa   | :thwarted(:love(beloved))        => "I still have hopes to wed {name(beloved)}. Look: / I've whipped the icing up, and told the cook."

  :zuppo     | :thwarted(:revenge(enemy))       => "I still want my revenge, {name(enemy)}! Pray / don't go. Like soup, it's better the next day."
  :dolcina   | :thwarted(:revenge(enemy))       => "Revenge is brewing still, {name(enemy)} dear. / Do come to tea. You've nothing much to fear."
  :mestolo   | :thwarted(:revenge(enemy))       => "I owe {name(enemy)} vengeance, still unserved. / It's at the back, in aspic, well preserved."
  :coltello  | :thwarted(:revenge(enemy))       => "I still intend revenge, {name(enemy)}. Quake! / With this dull edge, who knows how long I'll take?"
  :forchetta | :thwarted(:revenge(enemy))       => "Revenge upon {name(enemy)} tempts me still. / I haven't made my point yet, but I will."
  :meringa   | :thwarted(:revenge(enemy))       => "I'm still in quite a froth, {name(enemy)}. Flee! / Revenge is not yet set, but it will be."

  :zuppo     | :thwarted(:throne)               => "I still desire the throne. It's only right: / the soup comes first at dinner, every night."
  :dolcina   | :thwarted(:throne)               => "I want the throne, and still they tell me no. / I'd only need a cushion, till I grow."
  :mestolo   | :thwarted(:throne)               => "I want the throne. I want it, want it still. / It has a dent that only I can fill."
  :coltello  | :thwarted(:throne)               => "The throne is still the slice for which I wait. / You'll find me lurking on the butter plate."
  :forchetta | :thwarted(:throne)               => "I still demand the throne, and I'm not shy. / Now fork it over, or I'll prick the pie."
  :meringa   | :thwarted(:throne)               => "I covet still the throne, and shall not stop. / I've worked with cream. I know what goes on top."

  :zuppo     | :untroubled                      => "I want for nothing but a polish now. / How awkward for a tenor. Shall I bow?"
  :dolcina   | :untroubled                      => "I want for nothing, thank you. I'm replete. / Though just a little polish would be sweet."
  :mestolo   | :untroubled                      => "There's nothing that I want. Let others stew. / A polish and a quiet hook will do."
  :coltello  | :untroubled                      => "With nothing left to want, and none to spread, / I'll take a polish, and the rest as bread."
  :forchetta | :untroubled                      => "I've nothing left to want, no points to score. / A polish, please, between the tines. All four."
  :meringa   | :untroubled                      => "I'm wanting nothing. I have ceased to whirl. / A polish is enough for this old girl."
}

// Whatever their endings, two characters never get the same farewell.
pub proof fn farewells_differ() {
  claim every one: Ending {
    every other: Ending {
      one.who == other.who or farewell(one.who, one.fate) != farewell(other.who, other.fate)
    }
  }
}

// A couplet leaves three syllables for a name, and Zuppo's is one short.
fn name(who: Singer) -> Str {
  if who == :zuppo { "young Zuppo" } else { who.title }
}

// How many are dead when the curtain falls.
pub type Toll = nobody | one | several

// The chorus closes the finale with this.
pub table moral(dead: Toll) -> Str {
  :nobody  => "We promised you a tragedy. Instead, / we're very sorry, nobody is dead."
  :one     => "So ends our tale, with one of us laid low. / The rest are laid for breakfast. Off you go."
  :several => "Such carnage! Such a clatter! Such a cost! / Go home and count your spoons, for some are lost."
}
