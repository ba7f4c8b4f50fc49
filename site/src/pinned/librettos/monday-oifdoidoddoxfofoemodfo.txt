1. A love duet
  (At the court of King Mestolo, two spoons swear that nothing will part them. Overhead, a pot begins to simmer.)
  Dolcina: We two shall lie together, spoon in spoon! / Oh, promise that you won't be leaving soon.
  Zuppo: No power above could tear me from this drawer! / I swear that I shall stay forever mo—
2. The Hand takes Zuppo
  (The drawer slides open. The cook needs the tenor to stir the soup.)
  Dolcina: Come back! We had not finished the duet! / We haven't even reached the high note yet!
3. Zuppo is presumed dead
  (The company agrees on a story. Far off, Zuppo is loaded into the dishwasher.)
  Chorus of peas: Dead! Dead and drowned, and never to be found! / Please disregard that distant clinking sound.
  Dolcina: No accident was this! I know who smiled. / My grief is stainless, and my wrath is wild!
  * Dolcina swears revenge on Coltello.
  * Dolcina no longer loves Zuppo.
4. Forchetta fetches the vinegar
  (Wanting revenge on Coltello, Forchetta rummages among the old batteries, and comes back with the vinegar.)
  Forchetta: I have four points to make, and each is keen. / I'll make them all in one alarming scene.
  Chorus of peas: The vinegar! We shudder in our pods. / That's not for salad. Help us, kitchen gods!
  * Forchetta has the vinegar.
5. Dolcina fetches the shopping list
  (Wanting revenge on Coltello, Dolcina goes through the royal archive of takeout menus, and comes back with the shopping list.)
  Dolcina: You took me for a sweet and dainty thing. / One lump or two? Come, see how hard I swing.
  Chorus of peas: The shopping list! In such a dreadful scrawl, / it might accuse just anyone at all.
  * Dolcina has the shopping list.
6. The Hand takes Mestolo
  (The drawer slides open. The cook needs the bass to serve the gravy.)
  Meringa: I saw it in the custard: one must go! / I might have said. I only thought you'd know.
7. Mestolo is presumed dead
  (The company agrees on a story. Far off, Mestolo is loaded into the dishwasher.)
  Chorus of peas: Deceased! Quite suddenly, and upward too! / A thing that opera singers often do.
  Meringa: I'll weep until I rust, and when I'm through, / I know who did it. Yes, I do mean you.
  * The throne is empty.
  * Meringa swears revenge on Coltello.
  * Meringa no longer loves Mestolo.
8. Dolcina fetches the cocktail sword
  (Wanting revenge on Coltello, Dolcina searches the armory, behind the paper umbrellas, and comes back with the cocktail sword.)
  Dolcina: One further step! My plan is nearly ripe. / I gleam with it. I scarcely need a wipe.
  Chorus of peas: The cocktail sword! Last drawn on New Year's Eve! / There still are cherries who have cause to grieve.
  * Dolcina has the cocktail sword.
9. Zuppo returns, still warm
  (The dishwasher beeps. Enter Zuppo, smelling of lemon. He walks straight into Coltello.)
  Zuppo: I live! I'm warm! I'm cleaner than before! / And you look far too cozy in my drawer.
  Coltello: Alive! Well, well. We've had the wake, you know. / We ate the sandwiches an hour ago.
  * Zuppo swears revenge on Coltello.
10. Dolcina insults Coltello
  (Wanting revenge on Coltello, Dolcina says something unforgivable to Coltello.)
  Dolcina: You're plated! You're the kind that comes for free! / Your mother was a spork, it's plain to see.
  Coltello: A spork! A spork! I'll have your hide for that, / at dawn, with seconds, on the table mat!
  * Coltello swears revenge on Dolcina.
11. Dolcina duels with Coltello
  (Wanting revenge on Coltello, Dolcina draws the cocktail sword on Coltello, who takes eleven minutes to die.)
  Dolcina: On guard! This blade has run an olive through, / and now it comes to do the same to you.
  Coltello: So this is how it ends. I might have known: / I fall, as always, with the butter down.
  * Coltello is a ghost.
12. The Hand takes Coltello
  (The drawer slides open. The cook needs the baritone to butter the toast.)
  Forchetta: Again! And in the middle of a bar! / Does no one up there know just who we are?
13. Coltello is exiled
  (The company agrees on a story. Far off, Coltello is loaded into the dishwasher.)
  Chorus of peas: Banished! Beyond the toaster and the tiles, / to wander on the countertop for miles!
  Forchetta: If crowns can banish, crowns can call you home. / I'll take the throne, by all my nickel chrome!
  * Forchetta sets her heart on the throne.
14. Forchetta rallies the peas
  (Wanting the throne, Forchetta makes the peas a number of promises.)
  Forchetta: O peas! Too long they've chased you round the plate! / Roll out with me, and be a mighty state!
  Chorus of peas: Hurrah! We are as like as we can be, / and back whoever spoke most recently!
  * The peas back Forchetta.
15. Mestolo returns, still warm
  (The dishwasher beeps. Enter Mestolo, smelling of lemon. He walks straight into Meringa.)
  Mestolo: Not dead, but only on the lower rack! / I notice who's not glad to have me back.
  Meringa: You're looking well, considering you're dead. / We've let your slot. A chopstick's there instead.
  * Mestolo swears revenge on Meringa.
16. Forchetta takes the crown
  (Wanting the throne, Forchetta puts on the bottle cap of state.)
  Forchetta: An empty throne! A crown without a head! / I'll mind it for a while, until I'm dead.
  Chorus of peas: Long live the crown, and what may be below! / We always liked you best, we'll have you know.
  * Forchetta wears the crown.
17. The Hand takes Meringa
  (The drawer slides open. The cook needs the contralto to whip the cream.)
  Zuppo: The Hand! I know that grip, that dreadful thumb! / Keep singing, everyone. Or, failing, hum.
18. Meringa is enchanted
  (The company agrees on a story. Far off, Meringa is loaded into the dishwasher.)
  Chorus of peas: Bewitched! And wafted upward by a spell! / That was no hand. We saw it very well.
  Zuppo: A little of the spell has splashed on me. / Why, who's that gorgeous creature that I see?
  * Zuppo falls for Mestolo.
19. Mestolo serenades Forchetta
  (Wanting to marry Forchetta, Mestolo sings at Forchetta until the glasses ring.)
  Mestolo: I see myself in you, though upside down! / Oh, smile on me, and I shall see a frown.
  Forchetta: What voice is this, that sets me all a-ring? / I'm yours! I'm yours! You hardly had to sing.
  * Forchetta falls for Mestolo.
20. Coltello returns, still warm
  (The dishwasher beeps. Enter Coltello, smelling of lemon. He walks straight into Forchetta. To everyone's embarrassment, his death has come out in the wash.)
  Coltello: I've crossed the boiling seas, the rinse, the dry! / And who should rule this drawer, I ask, but I?
  Forchetta: You're home! So soon! We said it was for life. / How nice. We were just running low on strife.
  * Coltello is alive again.
  * Coltello sets his heart on the throne.
21. Dolcina denounces Coltello
  (Wanting revenge on Coltello, Dolcina shows the court the shopping list, and Coltello is sent to the toast rack.)
  Dolcina: See here! “Two leeks, a lemon, and some thyme.” / A cipher! And the proof of monstrous crime!
  Coltello: I never met those leeks! It's all a lie! / Must I, like toast, be racked until I'm dry?
  * Coltello is in jail.
  * Coltello swears revenge on Dolcina all over again.
22. Forchetta marries Mestolo
  (Wanting to marry Mestolo, Forchetta hurries Mestolo to the altar, in a shower of uncooked rice.)
  Forchetta: For butter or for worse, till rust us part, / I offer you my handle and my heart.
  Mestolo: I do! I do! Let all the glasses clink! / I'll follow you forever, to the sink.
  * Mestolo and Forchetta are married.
  * Zuppo swears revenge on Forchetta.
23. Finale
  (The kitchen light goes out. What remains of the company comes forward.)
  Zuppo: I still want my revenge, Forchetta! Pray / don't go. Like soup, it's better the next day.
  Dolcina: I've had revenge, Coltello, by the cup. / I took it with my little finger up.
  Mestolo: Though dented, I'm Forchetta's married man. / I'll dish out bliss as thickly as I can.
  Coltello: The toast rack is my jail. A bitter joke: / it's where I used to butter better folk.
  Forchetta: I reign! And forks, long left to bear the slight, / shall from today be always in the right.
  Chorus of peas: Excuse Meringa, still enchanted, please. / Until the spell has drained, you get the peas.
  Chorus of peas: We promised you a tragedy. Instead, / we're very sorry, nobody is dead.
Zuppo still wants revenge on Forchetta.
Dolcina has had her revenge on Coltello.
Mestolo is married to Forchetta.
Coltello languishes in the toast rack.
Forchetta reigns over the drawer.
Meringa is still enchanted, and will be out when the cycle ends.
Stars: 1
