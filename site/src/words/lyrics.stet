// Every couplet in the opera. A slash divides its two lines. score.stet decides who sings which.
import ../rules/cast { Desire, Excuse, Singer }
import ../rules/deeds { Deed }
import ../rules/prompts { Prompt }

pub const overture_soprano =
  "We two shall lie together, spoon in spoon! / Oh, promise that you won't be leaving soon."

pub const overture_tenor =
  "No power above could tear me from this drawer! / I swear that I shall stay forever mo—"

pub const intermezzo =
  "While no one has a plot, and no one's pleased, / we fill the time. We hope you are appeased."

// What a character sings while preparing for something.
pub table ambition(who: Singer, desire: Desire) -> Str {
  :zuppo     | :love(_)    => "My bowl is deep, and deeper yet my heart! / No soup on earth shall keep us two apart."
  :zuppo     | :revenge(_) => "I've simmered long. I've borne the heat and toil. / Now look, you villain: I have reached the boil!"
  :zuppo     | :throne     => "I've seen the world, from saucepan down to sink. / I'd make a rather handsome king, I think."
  :dolcina   | :love(_)    => "They measure me in level little scoops, / but I have love enough for twenty soups."
  :dolcina   | :revenge(_) => "You took me for a sweet and dainty thing. / One lump or two? Come, see how hard I swing."
  :dolcina   | :throne     => "Too small to rule, they say? I must demur. / It only takes a teaspoon for a stir."
  :mestolo   | :love(_)    => "Though old and dented, drooping at the rim, / I find that I am loving to the brim."
  :mestolo   | :revenge(_) => "Revenge, they say, is best when it is cold. / I serve it by the pint, if truth be told."
  :mestolo   | :throne     => "A ladle's born to serve, or so they say. / I've tried it, and I'd rather they obey."
  :coltello  | :love(_)    => "They call me blunt, and cold, and underbred, / but oh, what tenderness I have to spread!"
  :coltello  | :revenge(_) => "I have no point, as everyone has said. / I'll have to flatten you with spite instead."
  :coltello  | :throne     => "I've buttered up my betters all my life. / Now let the drawer be governed by a knife!"
  :forchetta | :love(_)    => "I swore off love. I'm prickly by design. / And yet I long to murmur, “I am tine.”"
  :forchetta | :revenge(_) => "I have four points to make, and each is keen. / I'll make them all in one alarming scene."
  :forchetta | :throne     => "Forever laid upon the left, ignored! / Tonight I take the center of the board."
  :meringa   | :love(_)    => "My heart is light as egg white when it speaks: / it foams, it swells, it stands in stiffened peaks!"
  :meringa   | :revenge(_) => "I've curdled better cream than you, my sweet. / There's no one in this drawer I cannot beat."
  :meringa   | :throne     => "A kingdom's like a batter, full of lumps. / It wants a whisk, and several hearty thumps."
}

// These take the place of an ambition that the audience has heard already.
pub const reprises: List<Text> = [
  "One further step! My plan is nearly ripe. / I gleam with it. I scarcely need a wipe.",
  "How softly I must creep, how hushed my cry! / (I'll sing that once again, but twice as high.)",
  "The plot, like gravy, thickens as I go. / Tell no one, gentle patrons, what you know.",
  "Be quick, be quick, before the cook returns! / While someone's making toast, my spirit burns.",
]

// What the doer sings. A deed that has nothing here is sung to the doer's ambition.
pub table calls(deed: Deed) -> List<Text> {
  :fetch(_)    => []
  :steal(_, _) => ["I'm just a napkin, folded, flat and meek. / Ignore the fact that napkins do not speak."]
  :serenade(_) => [
    "I see myself in you, though upside down! / Oh, smile on me, and I shall see a frown.",
    "Come share my slot, and leave the rest to rust! / We're not a matching set, but love we must.",
    "O stainless one! O paragon of steel! / Lie next to me at every single meal.",
  ]
  :bewitch(_)  => [
    "One golden drop, as slow as it is true, / and you are stuck on me, and I on you.",
    "By bee and blossom, sticky lid and jar, / adore me now, whoever's love you are!",
  ]
  :kneel(_)    => [
    "Behold, I bend! It's bad for me, I know. / Forgive me, and I'll straighten up and go.",
    "My name is tarnished, and the fault is mine. / One word from you could still restore my shine.",
  ]
  :wed(_)      => [
    "For butter or for worse, till rust us part, / I offer you my handle and my heart.",
    "With this, a napkin ring, I do thee wed, / in thick soup and in thin, and daily bread.",
    "Quick, say the vows, before the drawer slides out! / A long engagement's risky hereabout.",
  ]
  :insult(_)   => ["You're plated! You're the kind that comes for free! / Your mother was a spork, it's plain to see."]
  :duel(_)     => ["On guard! This blade has run an olive through, / and now it comes to do the same to you."]
  :poison(_)   => [
    "A toast, dear friend! Drink deep, and do not halt. / It's quite a famous vintage. It is malt.",
    "You're looking dry. Allow me, take a sip. / It's only dressing. Mind you do not drip.",
  ]
  :denounce(_) => ["See here! “Two leeks, a lemon, and some thyme.” / A cipher! And the proof of monstrous crime!"]
  :haunt(_)    => [
    "I am the rattle that you hear at night, / the thing that jams the drawer and holds it tight!",
    "Did you suppose that I was cleared away? / I am the stain that's here, my dear, to stay.",
  ]
  :rescue(_)   => ["Get underneath this napkin, and be quick! / We'll leave as laundry. It's the oldest trick."]
  :escape      => ["No toast rack made can hold a soul like me! / Now heave, my friends! Now heave, each loyal pea!"]
  :rally       => [
    "O peas! Too long they've chased you round the plate! / Roll out with me, and be a mighty state!",
    "Friends, legumes, countrymen! I pledge you these: / no mash, no mint, and everlasting peas!",
  ]
  :crown       => ["An empty throne! A crown without a head! / I'll mind it for a while, until I'm dead."]
  :usurp(_)    => ["Your date has passed! It's printed on the lid! / Hand me the crown, and do as you are bid."]
}

// What's sung back, by the deed's target or else by the chorus.
pub table responses(deed: Deed) -> List<Text> {
  :fetch(:sword)   => ["The cocktail sword! Last drawn on New Year's Eve! / There still are cherries who have cause to grieve."]
  :fetch(:vinegar) => ["The vinegar! We shudder in our pods. / That's not for salad. Help us, kitchen gods!"]
  :fetch(:honey)   => ["The honey! Oh, we know how this will end: / most stickily, for lover and for friend."]
  :fetch(:letter)  => ["The shopping list! In such a dreadful scrawl, / it might accuse just anyone at all."]
  :fetch(:cloak)   => ["But who is this, in linen, tall and strange? / We watched it dress, yet marvel at the change."]
  :steal(_, _)     => ["Good evening, napkin. What a pleasant chat. / Now, I was holding something. Where is that?"]
  :serenade(_)     => [
    "What voice is this, that sets me all a-ring? / I'm yours! I'm yours! You hardly had to sing.",
    "I've known you since the day we left the store, / and never saw how well you shine before.",
  ]
  :bewitch(_)      => [
    "How odd. I had some other plan, I'm sure. / But you're so sweet! I do not want a cure.",
    "I drip, I swoon, I cling, I am undone! / Whatever is your name, my only one?",
  ]
  :kneel(_)        => ["Oh, do get up. I've let it soak all night, / and now the grudge wipes off. It's quite all right."]
  :wed(_)          => [
    "I do! I do! Let all the glasses clink! / I'll follow you forever, to the sink.",
    "I will! And may we have, if fate approves, / six little egg spoons, each with both our grooves.",
  ]
  :insult(_)       => ["A spork! A spork! I'll have your hide for that, / at dawn, with seconds, on the table mat!"]
  :duel(victim)    => [last_words(victim)]
  :poison(victim)  => [last_words(victim)]
  :denounce(_)     => ["I never met those leeks! It's all a lie! / Must I, like toast, be racked until I'm dry?"]
  :haunt(_)        => ["That clink! That dreadful clink! It's in my head! / Why can't the dead in opera stay dead?"]
  :rescue(_)       => ["O freedom! O the sweet and open air! / Though I have crumbs just simply everywhere."]
  :escape          => ["We push, we roll, we squash against the bars! / Go free! And kindly overlook our scars."]
  :rally           => [
    "Hurrah! We are as like as we can be, / and back whoever spoke most recently!",
    "We're green, we're keen, we're easily impressed! / Of all today's usurpers, you're the best!",
  ]
  :crown           => ["Long live the crown, and what may be below! / We always liked you best, we'll have you know."]
  :usurp(_)        => ["Deposed! And by a garnish, and some veg! / I'll be avenged, I swear it by my edge."]
}

table last_words(who: Singer) -> Str {
  :zuppo     => "I die! I cool! A skin forms over all! / I die! (I'll die again at curtain call.)"
  :dolcina   => "Like sugar in the tea, I fade from view. / Remember me whenever you should brew."
  :mestolo   => "I'm drained. The final helping has been poured. / Go, hang me on my hook. I was your lord."
  :coltello  => "So this is how it ends. I might have known: / I fall, as always, with the butter down."
  :forchetta => "The road divides. I see the setting sun. / Go, stick a fork in me, for I am done."
  :meringa   => "I sink, as does a soufflé in a draft. / Beaten! At last! And at my chosen craft!"
}

// What a singer sings on being prompted. Each kind needs a couplet for every act, so that none is
// heard twice.
pub table asides(prompt: Prompt) -> List<Text> {
  :whisper(_, :love(_))    => [
    "What's that? Speak up! In love? With whom? Oh, my! / I always was. I'd just forgotten why.",
    "A little voice, from somewhere near the floor, / has told me whom I'm dying to adore.",
    "My heart's aflame! It says so in the script. / Stand back, for I am melting. There, I dripped.",
  ]
  :whisper(_, :revenge(_)) => [
    "They said I'm what? And right behind my back? / I'll see that scoundrel rusting on the rack!",
    "I'm told I'm furious. Why, so I am! / I'll spread my foe on toast, as thin as jam.",
    "Line, please? Ah, “Vengeance!” Thank you. Yes, of course. / I'll serve it piping hot, with extra sauce.",
  ]
  :whisper(_, :throne)     => [
    "Who, me? The throne? I couldn't. Well, I could. / And now you mention it, I think I should.",
    "The floorboards murmur that I'm born to reign. / I'd hate to make them tell me so again.",
    "Is that the voice of Fate, so hoarse and low? / It says, “The crown, you fool!” And off I go.",
  ]
  :slip(_, _)              => [
    "Why, what is this, that's poking at my shin? / The very thing! And now I can begin.",
    "I've had this all along. You saw no arm. / I only keep it by me for its charm.",
    "Some toil and rummage, hunting high and low. / I find that things come up from down below.",
  ]
}

// What a witness sings as the hand comes down.
pub table gasp(witness: Singer) -> Str {
  :zuppo     => "The Hand! I know that grip, that dreadful thumb! / Keep singing, everyone. Or, failing, hum."
  :dolcina   => "Come back! We had not finished the duet! / We haven't even reached the high note yet!"
  :mestolo   => "Five fingers from the heavens! Woe and dread! / And all our finest lines are left unsaid."
  :coltello  => "How shocking. How appalling. What a blow. / Is anybody using that slot, though?"
  :forchetta => "Again! And in the middle of a bar! / Does no one up there know just who we are?"
  :meringa   => "I saw it in the custard: one must go! / I might have said. I only thought you'd know."
}

pub const any_gasp =
  "The Hand! The Hand! Lie low, and do not roll! / It takes the singer, and it spares the bowl."

pub table proclamations(excuse: Excuse) -> List<Text> {
  :exile       => [
    "Banished! Beyond the toaster and the tiles, / to wander on the countertop for miles!",
    "Exiled! By an extremely real decree, / to where the faucet meets the soapy sea!",
  ]
  :enchantment => [
    "Bewitched! And wafted upward by a spell! / That was no hand. We saw it very well.",
    "Transformed into a swan, and flown away! / It happens in this kitchen every day.",
  ]
  :death       => [
    "Dead! Dead and drowned, and never to be found! / Please disregard that distant clinking sound.",
    "Deceased! Quite suddenly, and upward too! / A thing that opera singers often do.",
  ]
}

// What the absentee's dearest sings on hearing the excuse.
pub table laments(excuse: Excuse) -> List<Text> {
  :exile       => [
    "If crowns can banish, crowns can call you home. / I'll take the throne, by all my nickel chrome!",
    "What law is this, that casts the best aside? / I'll rule this drawer myself, and fling it wide!",
  ]
  :enchantment => [
    "A little of the spell has splashed on me. / Why, who's that gorgeous creature that I see?",
    "I ought to weep, but magic's in the air, / and someone's looking lovely over there.",
  ]
  :death       => [
    "No accident was this! I know who smiled. / My grief is stainless, and my wrath is wild!",
    "I'll weep until I rust, and when I'm through, / I know who did it. Yes, I do mean you.",
  ]
}

// These take the place of an exile's laments when the dearest has the throne already, whether as
// monarch or as consort.
pub const vows_to_keep: List<Text> = [
  "Get up, it seems, and someone clears your place! / I'll keep this throne, and sit tight, just in case.",
  "Let others roam! The throne I have, I'll hold. / I'm stuck to it like oatmeal, three days old.",
  "So that's what comes of travel! Here I stay, / baked on the throne, and never scrubbed away.",
]

// What a singer sings on coming back from the dishwasher.
pub table entrances(excuse: Excuse) -> List<Text> {
  :exile       => [
    "I've crossed the boiling seas, the rinse, the dry! / And who should rule this drawer, I ask, but I?",
    "From foreign racks I come to claim my own! / Excuse the drips. Now, which way is the throne?",
  ]
  :enchantment => [
    "I wake! The spell dissolves in lemon steam! / And you, whoever you may be: my dream!",
    "The charm is rinsed away! I blink, I see, / and love the very first in front of me!",
  ]
  :death       => [
    "I live! I'm warm! I'm cleaner than before! / And you look far too cozy in my drawer.",
    "Not dead, but only on the lower rack! / I notice who's not glad to have me back.",
  ]
}

// These take the place of an exile's entrances when the exile has the throne already.
pub const entrances_to_keep: List<Text> = [
  "I'm home to keep my throne, and keep it warm! / I'm piping hot, and in the finest form.",
  "They rinsed me, but the royalty stayed on. / I'll keep this throne as if I'd never gone!",
]

pub table greetings(excuse: Excuse) -> List<Text> {
  :exile       => [
    "You're home! So soon! We said it was for life. / How nice. We were just running low on strife.",
    "Ah. Welcome back. We really meant to write. / You won't be staying, surely, overnight?",
  ]
  :enchantment => [
    "Who, me? I only happened to stand here. / You're dripping on my handle. Oh. Oh dear.",
    "How flattering. How sudden. And how wet. / I don't believe we've properly, well, met.",
  ]
  :death       => [
    "Alive! Well, well. We've had the wake, you know. / We ate the sandwiches an hour ago.",
    "You're looking well, considering you're dead. / We've let your slot. A chopstick's there instead.",
  ]
}

// The closing chorus depends on how many are dead, whether in the drawer or in the dishwasher.
pub table moral(ghosts: Int) -> Str {
  0    => "We promised you a tragedy. Instead, / we're very sorry, nobody is dead."
  1    => "So ends our tale, with one of us laid low. / The rest are laid for breakfast. Off you go."
  else => "Such carnage! Such a clatter! Such a cost! / Go home and count your spoons, for some are lost."
}
