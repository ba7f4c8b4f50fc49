1. A love duet
  (At the court of King Mestolo, two spoons swear that nothing will part them. Overhead, a pot begins to simmer.)
  Dolcina: We two shall lie together, spoon in spoon! / Oh, promise that you won't be leaving soon.
  Zuppo: No power above could tear me from this drawer! / I swear that I shall stay forever mo—
2. The Hand takes Zuppo
  (The drawer slides open. The cook needs the tenor to stir the soup.)
  Dolcina: Come back! We had not finished the duet! / We haven't even reached the high note yet!
3. Zuppo is enchanted
  (The company agrees on a story. Far off, Zuppo is loaded into the dishwasher.)
  Chorus of peas: Bewitched! And wafted upward by a spell! / That was no hand. We saw it very well.
  Dolcina: A little of the spell has splashed on me. / Why, who's that gorgeous creature that I see?
  * Dolcina falls for Coltello.
4. Forchetta fetches the vinegar
  (Wanting revenge on Coltello, Forchetta rummages among the old batteries, and comes back with the vinegar.)
  Forchetta: I have four points to make, and each is keen. / I'll make them all in one alarming scene.
  Chorus of peas: The vinegar! We shudder in our pods. / That's not for salad. Help us, kitchen gods!
  * Forchetta has the vinegar.
5. Forchetta poisons Coltello
  (Wanting revenge on Coltello, Forchetta offers the vinegar to Coltello, who doesn't read the label.)
  Forchetta: A toast, dear friend! Drink deep, and do not halt. / It's quite a famous vintage. It is malt.
  Coltello: So this is how it ends. I might have known: / I fall, as always, with the butter down.
  * Coltello is a ghost.
  * Dolcina swears revenge on Forchetta.
  * Coltello swears revenge on Forchetta.
  * Dolcina no longer loves Coltello.
6. The Hand takes Coltello
  (The drawer slides open. The cook needs the baritone to butter the toast.)
  Meringa: I saw it in the custard: one must go! / I might have said. I only thought you'd know.
7. Coltello is presumed dead
  (The company agrees on a story. Far off, Coltello is loaded into the dishwasher.)
  Chorus of peas: Dead! Dead and drowned, and never to be found! / Please disregard that distant clinking sound.
  Meringa: No accident was this! I know who smiled. / My grief is stainless, and my wrath is wild!
  * Meringa swears revenge on Forchetta.
8. Meringa fetches the vinegar
  (Wanting revenge on Forchetta, Meringa rummages among the old batteries, and comes back with the vinegar.)
  Meringa: I've curdled better cream than you, my sweet. / There's no one in this drawer I cannot beat.
  Chorus of peas: The vinegar! We shudder in our pods. / That's not for salad. Help us, kitchen gods!
  * Meringa has the vinegar.
9. Zuppo returns, still warm
  (The dishwasher beeps. Enter Zuppo, smelling of lemon. He walks straight into Meringa.)
  Zuppo: I wake! The spell dissolves in lemon steam! / And you, whoever you may be: my dream!
  Meringa: Who, me? I only happened to stand here. / You're dripping on my handle. Oh. Oh dear.
  * Zuppo falls for Meringa.
10. Dolcina fetches the shopping list
  (Wanting revenge on Forchetta, Dolcina goes through the royal archive of takeout menus, and comes back with the shopping list.)
  Dolcina: You took me for a sweet and dainty thing. / One lump or two? Come, see how hard I swing.
  Chorus of peas: The shopping list! In such a dreadful scrawl, / it might accuse just anyone at all.
  * Dolcina has the shopping list.
11. Dolcina denounces Forchetta
  (Wanting revenge on Forchetta, Dolcina shows the court the shopping list, and Forchetta is sent to the toast rack.)
  Dolcina: See here! “Two leeks, a lemon, and some thyme.” / A cipher! And the proof of monstrous crime!
  Forchetta: I never met those leeks! It's all a lie! / Must I, like toast, be racked until I'm dry?
  * Forchetta is in jail.
  * Forchetta swears revenge on Dolcina.
12. The Hand takes Forchetta
  (The drawer slides open. The cook needs the mezzo to prod the potatoes.)
  Mestolo: Five fingers from the heavens! Woe and dread! / And all our finest lines are left unsaid.
13. Forchetta is presumed dead
  (The company agrees on a story. Far off, Forchetta is loaded into the dishwasher.)
  Chorus of peas: Deceased! Quite suddenly, and upward too! / A thing that opera singers often do.
  Mestolo: I'll weep until I rust, and when I'm through, / I know who did it. Yes, I do mean you.
  * Mestolo swears revenge on Meringa.
  * Mestolo no longer loves Forchetta.
14. Mestolo fetches the shopping list
  (Wanting revenge on Meringa, Mestolo goes through the royal archive of takeout menus, and comes back with the shopping list.)
  Mestolo: Revenge, they say, is best when it is cold. / I serve it by the pint, if truth be told.
  Chorus of peas: The shopping list! In such a dreadful scrawl, / it might accuse just anyone at all.
  * Mestolo has the shopping list.
15. Coltello returns, still warm
  (The dishwasher beeps. Enter Coltello, smelling of lemon. He walks straight into Mestolo. To everyone's embarrassment, his death has come out in the wash.)
  Coltello: I live! I'm warm! I'm cleaner than before! / And you look far too cozy in my drawer.
  Mestolo: Alive! Well, well. We've had the wake, you know. / We ate the sandwiches an hour ago.
  * Coltello is alive again.
  * Coltello swears revenge on Mestolo.
16. Mestolo denounces Meringa
  (Wanting revenge on Meringa, Mestolo shows the court the shopping list, and Meringa is sent to the toast rack.)
  Mestolo: See here! “Two leeks, a lemon, and some thyme.” / A cipher! And the proof of monstrous crime!
  Meringa: I never met those leeks! It's all a lie! / Must I, like toast, be racked until I'm dry?
  * Meringa is in jail.
  * Meringa swears revenge on Mestolo.
17. The Hand takes Dolcina
  (The drawer slides open. The cook needs the soprano to measure the mustard.)
  Mestolo: The Hand! The Hand! Lie low, and do not roll! / It takes the singer, and it spares the bowl.
18. Dolcina is exiled
  (The company agrees on a story. Far off, Dolcina is loaded into the dishwasher.)
  Chorus of peas: Banished! Beyond the toaster and the tiles, / to wander on the countertop for miles!
  Mestolo: Get up, it seems, and someone clears your place! / I'll keep this throne, and sit tight, just in case.
  * Mestolo vows to keep the throne.
19. Meringa rallies the peas
  (Wanting revenge on Mestolo, Meringa makes the peas a number of promises.)
  Meringa: O peas! Too long they've chased you round the plate! / Roll out with me, and be a mighty state!
  Chorus of peas: Hurrah! We are as like as we can be, / and back whoever spoke most recently!
  * The peas back Meringa.
20. Forchetta returns, still warm
  (The dishwasher beeps. Enter Forchetta, smelling of lemon. She walks straight into Mestolo. The hot cycle has taken off her prison sentence.)
  Forchetta: Not dead, but only on the lower rack! / I notice who's not glad to have me back.
  Mestolo: You're looking well, considering you're dead. / We've let your slot. A chopstick's there instead.
  * Forchetta is out of jail.
  * Forchetta swears revenge on Mestolo.
21. Meringa escapes
  (Wanting revenge on Mestolo, Meringa has the peas tip over the toast rack.)
  Meringa: No toast rack made can hold a soul like me! / Now heave, my friends! Now heave, each loyal pea!
  Chorus of peas: We push, we roll, we squash against the bars! / Go free! And kindly overlook our scars.
  * Meringa is out of jail.
22. Meringa fetches the cocktail sword
  (Wanting revenge on Mestolo, Meringa searches the armory, behind the paper umbrellas, and comes back with the cocktail sword.)
  Meringa: One further step! My plan is nearly ripe. / I gleam with it. I scarcely need a wipe.
  Chorus of peas: The cocktail sword! Last drawn on New Year's Eve! / There still are cherries who have cause to grieve.
  * Meringa has the cocktail sword.
23. Finale
  (The kitchen light goes out. What remains of the company comes forward.)
  Zuppo: I still would wed Meringa! Hear me pine! / There's soup for two, and both the bowls are mine.
  Chorus of peas: We'll take Dolcina's bow: she's exiled still, / and sends her love from somewhere past the grill.
  Mestolo: I reign, and I shall ladle out the law / in lumps, lukewarm, and in the middle raw.
  Coltello: I still intend revenge, Mestolo. Quake! / With this dull edge, who knows how long I'll take?
  Forchetta: Revenge upon Mestolo tempts me still. / I haven't made my point yet, but I will.
  Meringa: I'm still in quite a froth, Mestolo. Flee! / Revenge is not yet set, but it will be.
  Chorus of peas: We promised you a tragedy. Instead, / we're very sorry, nobody is dead.
Zuppo still wants to marry Meringa.
Dolcina is still exiled, and will be out when the cycle ends.
Mestolo reigns over the drawer.
Coltello still wants revenge on Mestolo.
Forchetta still wants revenge on Mestolo.
Meringa still wants revenge on Mestolo.
Stars: 0
