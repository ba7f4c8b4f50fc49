1. A love duet
  (At the court of King Mestolo, two spoons swear that nothing will part them. Overhead, a pot begins to simmer.)
  Dolcina: We two shall lie together, spoon in spoon! / Oh, promise that you won't be leaving soon.
  Zuppo: No power above could tear me from this drawer! / I swear that I shall stay forever mo—
2. The Hand takes Zuppo
  (The drawer slides open. The cook needs the tenor to stir the soup.)
  Dolcina: Come back! We had not finished the duet! / We haven't even reached the high note yet!
3. Zuppo is enchanted
  (The company agrees on a story. Far off, Zuppo is loaded into the dishwasher.)
  Chorus of peas: Bewitched! And wafted upward by a spell! / That was no hand. We saw it very well.
  Dolcina: A little of the spell has splashed on me. / Why, who's that gorgeous creature that I see?
  * Dolcina falls for Coltello.
4. Coltello fetches the cocktail sword
  (Wanting the throne, Coltello searches the armory, behind the paper umbrellas, and comes back with the cocktail sword.)
  Coltello: I've buttered up my betters all my life. / Now let the drawer be governed by a knife!
  Chorus of peas: The cocktail sword! Last drawn on New Year's Eve! / There still are cherries who have cause to grieve.
  * Coltello has the cocktail sword.
5. Coltello rallies the peas
  (Wanting the throne, Coltello makes the peas a number of promises.)
  Coltello: O peas! Too long they've chased you round the plate! / Roll out with me, and be a mighty state!
  Chorus of peas: Hurrah! We are as like as we can be, / and back whoever spoke most recently!
  * The peas back Coltello.
6. The Hand takes Dolcina
  (The drawer slides open. The cook needs the soprano to measure the mustard.)
  Coltello: How shocking. How appalling. What a blow. / Is anybody using that slot, though?
7. Dolcina is exiled
  (The company agrees on a story. Far off, Dolcina is loaded into the dishwasher.)
  Chorus of peas: Banished! Beyond the toaster and the tiles, / to wander on the countertop for miles!
  Coltello: If crowns can banish, crowns can call you home. / I'll take the throne, by all my nickel chrome!
8. Meringa fetches the honey
  (Wanting to marry Mestolo, Meringa follows a sticky trail to the back of the drawer, and comes back with the honey.)
  Meringa: My heart is light as egg white when it speaks: / it foams, it swells, it stands in stiffened peaks!
  Chorus of peas: The honey! Oh, we know how this will end: / most stickily, for lover and for friend.
  * Meringa has the honey.
9. Zuppo returns, still warm
  (The dishwasher beeps. Enter Zuppo, smelling of lemon. He walks straight into Meringa.)
  Zuppo: I wake! The spell dissolves in lemon steam! / And you, whoever you may be: my dream!
  Meringa: Who, me? I only happened to stand here. / You're dripping on my handle. Oh. Oh dear.
  * Zuppo falls for Meringa.
10. Coltello overthrows Mestolo
  (Wanting the throne, Coltello marches on Mestolo with the cocktail sword and a great many peas.)
  Coltello: Your date has passed! It's printed on the lid! / Hand me the crown, and do as you are bid.
  Mestolo: Deposed! And by a garnish, and some veg! / I'll be avenged, I swear it by my edge.
  * Coltello wears the crown.
  * Mestolo swears revenge on Coltello.
11. Zuppo fetches the napkin
  (Wanting to marry Meringa, Zuppo slips into the linen department, and comes back with the napkin.)
  Zuppo: My bowl is deep, and deeper yet my heart! / No soup on earth shall keep us two apart.
  Chorus of peas: But who is this, in linen, tall and strange? / We watched it dress, yet marvel at the change.
  * Zuppo has the napkin.
12. The Hand takes Mestolo
  (The drawer slides open. The cook needs the bass to sample the punch.)
  Meringa: I saw it in the custard: one must go! / I might have said. I only thought you'd know.
13. Mestolo is enchanted
  (The company agrees on a story. Far off, Mestolo is loaded into the dishwasher.)
  Chorus of peas: Transformed into a swan, and flown away! / It happens in this kitchen every day.
  Meringa: I ought to weep, but magic's in the air, / and someone's looking lovely over there.
  * Meringa falls for Coltello.
14. Zuppo steals the honey
  (Wanting to marry Meringa, Zuppo hides under the napkin, and relieves Meringa of the honey.)
  Zuppo: I'm just a napkin, folded, flat and meek. / Ignore the fact that napkins do not speak.
  Meringa: Good evening, napkin. What a pleasant chat. / Now, I was holding something. Where is that?
  * Zuppo has the honey.
15. Dolcina returns, still warm
  (The dishwasher beeps. Enter Dolcina, smelling of lemon. She walks straight into Coltello.)
  Dolcina: I've crossed the boiling seas, the rinse, the dry! / And who should rule this drawer, I ask, but I?
  Coltello: You're home! So soon! We said it was for life. / How nice. We were just running low on strife.
  * Dolcina sets her heart on the throne.
16. Zuppo bewitches Meringa
  (Wanting to marry Meringa, Zuppo drizzles the honey over Meringa.)
  Zuppo: One golden drop, as slow as it is true, / and you are stuck on me, and I on you.
  Meringa: How odd. I had some other plan, I'm sure. / But you're so sweet! I do not want a cure.
  * Meringa falls for Zuppo.
17. The Hand takes Forchetta
  (The drawer slides open. The cook needs the mezzo to fish out a pickle.)
  Meringa: The Hand! The Hand! Lie low, and do not roll! / It takes the singer, and it spares the bowl.
18. Forchetta is presumed dead
  (The company agrees on a story. Far off, Forchetta is loaded into the dishwasher.)
  Chorus of peas: Dead! Dead and drowned, and never to be found! / Please disregard that distant clinking sound.
  Meringa: No accident was this! I know who smiled. / My grief is stainless, and my wrath is wild!
  * Meringa swears revenge on Coltello.
  * Mestolo no longer loves Forchetta.
19. Zuppo marries Meringa
  (Wanting to marry Meringa, Zuppo hurries Meringa to the altar, in a shower of uncooked rice.)
  Zuppo: For butter or for worse, till rust us part, / I offer you my handle and my heart.
  Meringa: I do! I do! Let all the glasses clink! / I'll follow you forever, to the sink.
  * Zuppo and Meringa are married.
20. Mestolo returns, still warm
  (The dishwasher beeps. Enter Mestolo, smelling of lemon. He walks straight into Zuppo.)
  Mestolo: The charm is rinsed away! I blink, I see, / and love the very first in front of me!
  Zuppo: How flattering. How sudden. And how wet. / I don't believe we've properly, well, met.
  * Mestolo falls for Zuppo.
21. Meringa fetches the vinegar
  (Wanting revenge on Coltello, Meringa rummages among the old batteries, and comes back with the vinegar.)
  Meringa: I've curdled better cream than you, my sweet. / There's no one in this drawer I cannot beat.
  Chorus of peas: The vinegar! We shudder in our pods. / That's not for salad. Help us, kitchen gods!
  * Meringa has the vinegar.
22. Meringa poisons Coltello
  (Wanting revenge on Coltello, Meringa offers the vinegar to Coltello, who doesn't read the label.)
  Meringa: A toast, dear friend! Drink deep, and do not halt. / It's quite a famous vintage. It is malt.
  Coltello: So this is how it ends. I might have known: / I fall, as always, with the butter down.
  * Coltello is a ghost.
  * The throne is empty.
  * The peas no longer back Coltello.
  * Dolcina swears revenge on Meringa.
  * Coltello swears revenge on Meringa.
  * Dolcina no longer loves Coltello.
23. Finale
  (The kitchen light goes out. What remains of the company comes forward.)
  Zuppo: I'm married to Meringa! Bang the pot! / I'm in the soup for life, and like it hot.
  Dolcina: Revenge is brewing still, Meringa dear. / Do come to tea. You've nothing much to fear.
  Mestolo: I owed Coltello vengeance by the vat, / but then Meringa served it. That was that.
  Coltello: A ghost is just a knife too thinly spread. / You see right through me, now that I am dead.
  Chorus of peas: We mourn Forchetta, dead, or so presumed, / and, when the cycle ends, to be exhumed.
  Meringa: I've whisked young Zuppo off, and we are wed. / “Fold gently till combined,” the parson said.
  Chorus of peas: So ends our tale, with one of us laid low. / The rest are laid for breakfast. Off you go.
Zuppo is married to Meringa.
Dolcina still wants revenge on Meringa.
Mestolo wanted revenge on Coltello, and Meringa has seen to it.
Coltello is dead, and takes a bow regardless.
Forchetta is still presumed dead, and will be out when the cycle ends.
Meringa is married to Zuppo.
Stars: 1
