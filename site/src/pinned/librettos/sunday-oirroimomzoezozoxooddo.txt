1. A love duet
  (At the court of King Mestolo, two spoons swear that nothing will part them. Overhead, a pot begins to simmer.)
  Dolcina: We two shall lie together, spoon in spoon! / Oh, promise that you won't be leaving soon.
  Zuppo: No power above could tear me from this drawer! / I swear that I shall stay forever mo—
2. The Hand takes Zuppo
  (The drawer slides open. The cook needs the tenor to stir the soup.)
  Dolcina: Come back! We had not finished the duet! / We haven't even reached the high note yet!
3. Zuppo is presumed dead
  (The company agrees on a story. Far off, Zuppo is loaded into the dishwasher.)
  Chorus of peas: Dead! Dead and drowned, and never to be found! / Please disregard that distant clinking sound.
  Dolcina: No accident was this! I know who smiled. / My grief is stainless, and my wrath is wild!
  * Dolcina swears revenge on Coltello.
  * Dolcina no longer loves Zuppo.
4. Meringa fetches the honey
  (Wanting to marry Mestolo, Meringa follows a sticky trail to the back of the drawer, and comes back with the honey.)
  Meringa: My heart is light as egg white when it speaks: / it foams, it swells, it stands in stiffened peaks!
  Chorus of peas: The honey! Oh, we know how this will end: / most stickily, for lover and for friend.
  * Meringa has the honey.
5. Meringa bewitches Mestolo
  (Wanting to marry Mestolo, Meringa drizzles the honey over Mestolo.)
  Meringa: One golden drop, as slow as it is true, / and you are stuck on me, and I on you.
  Mestolo: How odd. I had some other plan, I'm sure. / But you're so sweet! I do not want a cure.
  * Mestolo falls for Meringa.
6. The Hand takes Meringa
  (The drawer slides open. The cook needs the contralto to beat the eggs.)
  Mestolo: Five fingers from the heavens! Woe and dread! / And all our finest lines are left unsaid.
7. Meringa is presumed dead
  (The company agrees on a story. Far off, Meringa is loaded into the dishwasher.)
  Chorus of peas: Deceased! Quite suddenly, and upward too! / A thing that opera singers often do.
  Mestolo: I'll weep until I rust, and when I'm through, / I know who did it. Yes, I do mean you.
  * Mestolo swears revenge on Dolcina.
  * Mestolo no longer loves Meringa.
8. Mestolo fetches the shopping list
  (Wanting revenge on Dolcina, Mestolo goes through the royal archive of takeout menus, and comes back with the shopping list.)
  Mestolo: Revenge, they say, is best when it is cold. / I serve it by the pint, if truth be told.
  Chorus of peas: The shopping list! In such a dreadful scrawl, / it might accuse just anyone at all.
  * Mestolo has the shopping list.
9. Zuppo returns, still warm
  (The dishwasher beeps. Enter Zuppo, smelling of lemon. He walks straight into Coltello.)
  Zuppo: I live! I'm warm! I'm cleaner than before! / And you look far too cozy in my drawer.
  Coltello: Alive! Well, well. We've had the wake, you know. / We ate the sandwiches an hour ago.
  * Zuppo swears revenge on Coltello.
10. Mestolo denounces Dolcina
  (Wanting revenge on Dolcina, Mestolo shows the court the shopping list, and Dolcina is sent to the toast rack.)
  Mestolo: See here! “Two leeks, a lemon, and some thyme.” / A cipher! And the proof of monstrous crime!
  Dolcina: I never met those leeks! It's all a lie! / Must I, like toast, be racked until I'm dry?
  * Dolcina is in jail.
  * Dolcina swears revenge on Mestolo.
11. Zuppo fetches the vinegar
  (Wanting revenge on Coltello, Zuppo rummages among the old batteries, and comes back with the vinegar.)
  Zuppo: I've simmered long. I've borne the heat and toil. / Now look, you villain: I have reached the boil!
  Chorus of peas: The vinegar! We shudder in our pods. / That's not for salad. Help us, kitchen gods!
  * Zuppo has the vinegar.
12. The Hand takes Mestolo
  (The drawer slides open. The cook needs the bass to serve the gravy.)
  Coltello: How shocking. How appalling. What a blow. / Is anybody using that slot, though?
13. Mestolo is enchanted
  (The company agrees on a story. Far off, Mestolo is loaded into the dishwasher.)
  Chorus of peas: Bewitched! And wafted upward by a spell! / That was no hand. We saw it very well.
  Coltello: A little of the spell has splashed on me. / Why, who's that gorgeous creature that I see?
  * Coltello falls for Dolcina all over again.
14. Zuppo poisons Coltello
  (Wanting revenge on Coltello, Zuppo offers the vinegar to Coltello, who doesn't read the label.)
  Zuppo: A toast, dear friend! Drink deep, and do not halt. / It's quite a famous vintage. It is malt.
  Coltello: So this is how it ends. I might have known: / I fall, as always, with the butter down.
  * Coltello is a ghost.
  * Coltello swears revenge on Zuppo.
15. Meringa returns, still warm
  (The dishwasher beeps. Enter Meringa, smelling of lemon. She walks straight into Dolcina.)
  Meringa: Not dead, but only on the lower rack! / I notice who's not glad to have me back.
  Dolcina: You're looking well, considering you're dead. / We've let your slot. A chopstick's there instead.
  * Meringa swears revenge on Dolcina.
16. Zuppo fetches the napkin
  (Wanting to marry Dolcina, Zuppo slips into the linen department, and comes back with the napkin.)
  Zuppo: My bowl is deep, and deeper yet my heart! / No soup on earth shall keep us two apart.
  Chorus of peas: But who is this, in linen, tall and strange? / We watched it dress, yet marvel at the change.
  * Zuppo has the napkin.
17. The Hand takes Zuppo
  (The drawer slides open. The cook needs the tenor to taste the soup again.)
  Dolcina: The Hand! The Hand! Lie low, and do not roll! / It takes the singer, and it spares the bowl.
18. Zuppo is exiled
  (The company agrees on a story. Far off, Zuppo is loaded into the dishwasher.)
  Chorus of peas: Banished! Beyond the toaster and the tiles, / to wander on the countertop for miles!
  Dolcina: If crowns can banish, crowns can call you home. / I'll take the throne, by all my nickel chrome!
  * Dolcina sets her heart on the throne.
19. Intermezzo
  (Nobody has a scheme. The peas perform a short ballet.)
  Chorus of peas: While no one has a plot, and no one's pleased, / we fill the time. We hope you are appeased.
20. Mestolo returns, still warm
  (The dishwasher beeps. Enter Mestolo, smelling of lemon. He walks straight into Forchetta.)
  Mestolo: I wake! The spell dissolves in lemon steam! / And you, whoever you may be: my dream!
  Forchetta: Who, me? I only happened to stand here. / You're dripping on my handle. Oh. Oh dear.
  * Mestolo falls for Forchetta.
21. Dolcina rallies the peas
  (Wanting the throne, Dolcina makes the peas a number of promises.)
  Dolcina: O peas! Too long they've chased you round the plate! / Roll out with me, and be a mighty state!
  Chorus of peas: Hurrah! We are as like as we can be, / and back whoever spoke most recently!
  * The peas back Dolcina.
22. Dolcina escapes
  (Wanting the throne, Dolcina has the peas tip over the toast rack.)
  Dolcina: No toast rack made can hold a soul like me! / Now heave, my friends! Now heave, each loyal pea!
  Chorus of peas: We push, we roll, we squash against the bars! / Go free! And kindly overlook our scars.
  * Dolcina is out of jail.
23. Finale
  (The kitchen light goes out. What remains of the company comes forward.)
  Chorus of peas: We'll take young Zuppo's bow: he's exiled still, / and sends his love from somewhere past the grill.
  Dolcina: I want the throne, and still they tell me no. / I'd only need a cushion, till I grow.
  Mestolo: I reign, and I shall ladle out the law / in lumps, lukewarm, and in the middle raw.
  Coltello: A ghost is just a knife too thinly spread. / You see right through me, now that I am dead.
  Forchetta: I'd sworn revenge, Coltello, but I find / young Zuppo saw to that. How very kind.
  Meringa: I'm still in quite a froth, Dolcina. Flee! / Revenge is not yet set, but it will be.
  Chorus of peas: So ends our tale, with one of us laid low. / The rest are laid for breakfast. Off you go.
Zuppo is still exiled, and will be out when the cycle ends.
Dolcina still wants the throne.
Mestolo reigns over the drawer.
Coltello is dead, and takes a bow regardless.
Forchetta wanted revenge on Coltello, and Zuppo has seen to it.
Meringa still wants revenge on Dolcina.
Stars: 0
