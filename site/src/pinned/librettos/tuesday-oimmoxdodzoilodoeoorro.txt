1. A love duet
  (At the court of King Mestolo, two spoons swear that nothing will part them. Overhead, a pot begins to simmer.)
  Dolcina: We two shall lie together, spoon in spoon! / Oh, promise that you won't be leaving soon.
  Zuppo: No power above could tear me from this drawer! / I swear that I shall stay forever mo—
2. The Hand takes Zuppo
  (The drawer slides open. The cook needs the tenor to stir the soup.)
  Dolcina: Come back! We had not finished the duet! / We haven't even reached the high note yet!
3. Zuppo is presumed dead
  (The company agrees on a story. Far off, Zuppo is loaded into the dishwasher.)
  Chorus of peas: Dead! Dead and drowned, and never to be found! / Please disregard that distant clinking sound.
  Dolcina: No accident was this! I know who smiled. / My grief is stainless, and my wrath is wild!
  * Dolcina swears revenge on Coltello.
  * Dolcina no longer loves Zuppo.
4. Mestolo serenades Forchetta
  (Wanting to marry Forchetta, Mestolo sings at Forchetta until the glasses ring.)
  Mestolo: I see myself in you, though upside down! / Oh, smile on me, and I shall see a frown.
  Forchetta: What voice is this, that sets me all a-ring? / I'm yours! I'm yours! You hardly had to sing.
  * Forchetta falls for Mestolo.
5. Mestolo marries Forchetta
  (Wanting to marry Forchetta, Mestolo hurries Forchetta to the altar, in a shower of uncooked rice.)
  Mestolo: For butter or for worse, till rust us part, / I offer you my handle and my heart.
  Forchetta: I do! I do! Let all the glasses clink! / I'll follow you forever, to the sink.
  * Mestolo and Forchetta are married.
  * Meringa swears revenge on Forchetta.
6. The Hand takes Forchetta
  (The drawer slides open. The cook needs the mezzo to prod the potatoes.)
  Mestolo: Five fingers from the heavens! Woe and dread! / And all our finest lines are left unsaid.
7. Forchetta is exiled
  (The company agrees on a story. Far off, Forchetta is loaded into the dishwasher.)
  Chorus of peas: Banished! Beyond the toaster and the tiles, / to wander on the countertop for miles!
  Mestolo: Get up, it seems, and someone clears your place! / I'll keep this throne, and sit tight, just in case.
  * Mestolo vows to keep the throne.
8. Dolcina fetches the vinegar
  (Wanting revenge on Coltello, Dolcina rummages among the old batteries, and comes back with the vinegar.)
  Dolcina: You took me for a sweet and dainty thing. / One lump or two? Come, see how hard I swing.
  Chorus of peas: The vinegar! We shudder in our pods. / That's not for salad. Help us, kitchen gods!
  * Dolcina has the vinegar.
9. Zuppo returns, still warm
  (The dishwasher beeps. Enter Zuppo, smelling of lemon. He walks straight into Coltello.)
  Zuppo: I live! I'm warm! I'm cleaner than before! / And you look far too cozy in my drawer.
  Coltello: Alive! Well, well. We've had the wake, you know. / We ate the sandwiches an hour ago.
  * Zuppo swears revenge on Coltello.
10. Dolcina poisons Coltello
  (Wanting revenge on Coltello, Dolcina offers the vinegar to Coltello, who doesn't read the label.)
  Dolcina: A toast, dear friend! Drink deep, and do not halt. / It's quite a famous vintage. It is malt.
  Coltello: So this is how it ends. I might have known: / I fall, as always, with the butter down.
  * Coltello is a ghost.
  * Coltello swears revenge on Dolcina.
11. Zuppo serenades Dolcina
  (Wanting to marry Dolcina, Zuppo sings at Dolcina until the glasses ring.)
  Zuppo: Come share my slot, and leave the rest to rust! / We're not a matching set, but love we must.
  Dolcina: I've known you since the day we left the store, / and never saw how well you shine before.
  * Dolcina falls for Zuppo.
12. The Hand takes Meringa
  (The drawer slides open. The cook needs the contralto to beat the eggs.)
  Zuppo: The Hand! I know that grip, that dreadful thumb! / Keep singing, everyone. Or, failing, hum.
13. Meringa is presumed dead
  (The company agrees on a story. Far off, Meringa is loaded into the dishwasher.)
  Chorus of peas: Deceased! Quite suddenly, and upward too! / A thing that opera singers often do.
  Zuppo: I'll weep until I rust, and when I'm through, / I know who did it. Yes, I do mean you.
  * Zuppo swears revenge on Dolcina.
14. Coltello haunts Dolcina
  (Wanting revenge on Dolcina, Coltello rises from the crumbs, and rattles at Dolcina.)
  Coltello: I am the rattle that you hear at night, / the thing that jams the drawer and holds it tight!
  Dolcina: That clink! That dreadful clink! It's in my head! / Why can't the dead in opera stay dead?
15. Forchetta returns, still warm
  (The dishwasher beeps. Enter Forchetta, smelling of lemon. She walks straight into Mestolo.)
  Forchetta: I'm home to keep my throne, and keep it warm! / I'm piping hot, and in the finest form.
  Mestolo: You're home! So soon! We said it was for life. / How nice. We were just running low on strife.
  * Forchetta vows to keep the throne.
16. Dolcina kneels to Zuppo
  (Wanting to marry Zuppo, Dolcina bends before Zuppo, with an audible creak.)
  Dolcina: Behold, I bend! It's bad for me, I know. / Forgive me, and I'll straighten up and go.
  Zuppo: Oh, do get up. I've let it soak all night, / and now the grudge wipes off. It's quite all right.
  * Zuppo forgives Dolcina.
17. The Hand takes Dolcina
  (The drawer slides open. The cook needs the soprano to stir the tea.)
  Mestolo: The Hand! The Hand! Lie low, and do not roll! / It takes the singer, and it spares the bowl.
18. Dolcina is enchanted
  (The company agrees on a story. Far off, Dolcina is loaded into the dishwasher.)
  Chorus of peas: Bewitched! And wafted upward by a spell! / That was no hand. We saw it very well.
  Mestolo: A little of the spell has splashed on me. / Why, who's that gorgeous creature that I see?
  * Mestolo falls for Forchetta all over again.
19. Intermezzo
  (Nobody has a scheme. The peas perform a short ballet.)
  Chorus of peas: While no one has a plot, and no one's pleased, / we fill the time. We hope you are appeased.
20. Meringa returns, still warm
  (The dishwasher beeps. Enter Meringa, smelling of lemon. She walks straight into Forchetta.)
  Meringa: Not dead, but only on the lower rack! / I notice who's not glad to have me back.
  Forchetta: You're looking well, considering you're dead. / We've let your slot. A chopstick's there instead.
  * Meringa swears revenge on Forchetta all over again.
21. Meringa fetches the vinegar
  (Wanting revenge on Forchetta, Meringa rummages among the old batteries, and comes back with the vinegar.)
  Meringa: I've curdled better cream than you, my sweet. / There's no one in this drawer I cannot beat.
  Chorus of peas: The vinegar! We shudder in our pods. / That's not for salad. Help us, kitchen gods!
  * Meringa has the vinegar.
22. Meringa poisons Forchetta
  (Wanting revenge on Forchetta, Meringa offers the vinegar to Forchetta, who doesn't read the label.)
  Meringa: You're looking dry. Allow me, take a sip. / It's only dressing. Mind you do not drip.
  Forchetta: The road divides. I see the setting sun. / Go, stick a fork in me, for I am done.
  * Forchetta is a ghost.
  * Mestolo and Forchetta are no longer married.
  * Mestolo swears revenge on Meringa.
  * Forchetta swears revenge on Meringa.
  * Mestolo no longer loves Forchetta.
23. Finale
  (The kitchen light goes out. What remains of the company comes forward.)
  Zuppo: I want for nothing but a polish now. / How awkward for a tenor. Shall I bow?
  Chorus of peas: Excuse Dolcina, still enchanted, please. / Until the spell has drained, you get the peas.
  Mestolo: I reign, and I shall ladle out the law / in lumps, lukewarm, and in the middle raw.
  Coltello: A ghost is just a knife too thinly spread. / You see right through me, now that I am dead.
  Forchetta: I'm out of tine. I'm dead, and rather pale. / It's dull, when there is nothing to impale.
  Meringa: I've had revenge, and whipped Forchetta well. / One has to break some eggs. Excuse the shell.
  Chorus of peas: Such carnage! Such a clatter! Such a cost! / Go home and count your spoons, for some are lost.
Zuppo wants nothing but a good polish.
Dolcina is still enchanted, and will be out when the cycle ends.
Mestolo reigns over the drawer.
Coltello is dead, and takes a bow regardless.
Forchetta is dead, and takes a bow regardless.
Meringa has had her revenge on Forchetta.
Stars: 2
