1. A love duet
  (At the court of King Mestolo, two spoons swear that nothing will part them. Overhead, a pot begins to simmer.)
  Dolcina: We two shall lie together, spoon in spoon! / Oh, promise that you won't be leaving soon.
  Zuppo: No power above could tear me from this drawer! / I swear that I shall stay forever mo—
2. The Hand takes Zuppo
  (The drawer slides open. The cook needs the tenor to stir the soup.)
  Dolcina: Come back! We had not finished the duet! / We haven't even reached the high note yet!
3. Zuppo is exiled
  (The company agrees on a story. Far off, Zuppo is loaded into the dishwasher.)
  Chorus of peas: Banished! Beyond the toaster and the tiles, / to wander on the countertop for miles!
  Dolcina: If crowns can banish, crowns can call you home. / I'll take the throne, by all my nickel chrome!
  * Dolcina sets her heart on the throne.
4. Mestolo serenades Forchetta
  (Wanting to marry Forchetta, Mestolo sings at Forchetta until the glasses ring.)
  Mestolo: I see myself in you, though upside down! / Oh, smile on me, and I shall see a frown.
  Forchetta: What voice is this, that sets me all a-ring? / I'm yours! I'm yours! You hardly had to sing.
  * Forchetta falls for Mestolo.
5. Mestolo marries Forchetta
  (Wanting to marry Forchetta, Mestolo hurries Forchetta to the altar, in a shower of uncooked rice.)
  Mestolo: For butter or for worse, till rust us part, / I offer you my handle and my heart.
  Forchetta: I do! I do! Let all the glasses clink! / I'll follow you forever, to the sink.
  * Mestolo and Forchetta are married.
  * Meringa swears revenge on Forchetta.
6. The Hand takes Meringa
  (The drawer slides open. The cook needs the contralto to whip the cream.)
  Dolcina: The Hand! The Hand! Lie low, and do not roll! / It takes the singer, and it spares the bowl.
7. Meringa is presumed dead
  (The company agrees on a story. Far off, Meringa is loaded into the dishwasher.)
  Chorus of peas: Dead! Dead and drowned, and never to be found! / Please disregard that distant clinking sound.
  Dolcina: No accident was this! I know who smiled. / My grief is stainless, and my wrath is wild!
  * Dolcina swears revenge on Forchetta.
8. Forchetta fetches the vinegar
  (Wanting revenge on Coltello, Forchetta rummages among the old batteries, and comes back with the vinegar.)
  Forchetta: I have four points to make, and each is keen. / I'll make them all in one alarming scene.
  Chorus of peas: The vinegar! We shudder in our pods. / That's not for salad. Help us, kitchen gods!
  * Forchetta has the vinegar.
9. Zuppo returns, still warm
  (The dishwasher beeps. Enter Zuppo, smelling of lemon. He walks straight into Mestolo.)
  Zuppo: I've crossed the boiling seas, the rinse, the dry! / And who should rule this drawer, I ask, but I?
  Mestolo: You're home! So soon! We said it was for life. / How nice. We were just running low on strife.
  * Zuppo sets his heart on the throne.
10. Dolcina fetches the shopping list
  (Wanting revenge on Forchetta, Dolcina goes through the royal archive of takeout menus, and comes back with the shopping list.)
  Dolcina: You took me for a sweet and dainty thing. / One lump or two? Come, see how hard I swing.
  Chorus of peas: The shopping list! In such a dreadful scrawl, / it might accuse just anyone at all.
  * Dolcina has the shopping list.
11. Dolcina denounces Forchetta
  (Wanting revenge on Forchetta, Dolcina shows the court the shopping list, and Forchetta is sent to the toast rack.)
  Dolcina: See here! “Two leeks, a lemon, and some thyme.” / A cipher! And the proof of monstrous crime!
  Forchetta: I never met those leeks! It's all a lie! / Must I, like toast, be racked until I'm dry?
  * Forchetta is in jail.
  * Forchetta swears revenge on Dolcina.
12. The Hand takes Forchetta
  (The drawer slides open. The cook needs the mezzo to fish out a pickle.)
  Mestolo: Five fingers from the heavens! Woe and dread! / And all our finest lines are left unsaid.
13. Forchetta is exiled
  (The company agrees on a story. Far off, Forchetta is loaded into the dishwasher.)
  Chorus of peas: Exiled! By an extremely real decree, / to where the faucet meets the soapy sea!
  Mestolo: Get up, it seems, and someone clears your place! / I'll keep this throne, and sit tight, just in case.
  * Mestolo vows to keep the throne.
14. Dolcina fetches the cocktail sword
  (Wanting the throne, Dolcina searches the armory, behind the paper umbrellas, and comes back with the cocktail sword.)
  Dolcina: Too small to rule, they say? I must demur. / It only takes a teaspoon for a stir.
  Chorus of peas: The cocktail sword! Last drawn on New Year's Eve! / There still are cherries who have cause to grieve.
  * Dolcina has the cocktail sword.
15. Meringa returns, still warm
  (The dishwasher beeps. Enter Meringa, smelling of lemon. She walks straight into Dolcina.)
  Meringa: I live! I'm warm! I'm cleaner than before! / And you look far too cozy in my drawer.
  Dolcina: Alive! Well, well. We've had the wake, you know. / We ate the sandwiches an hour ago.
  * Meringa swears revenge on Dolcina.
16. Zuppo fetches the honey
  (Wanting the throne, Zuppo follows a sticky trail to the back of the drawer, and comes back with the honey.)
  Zuppo: I've seen the world, from saucepan down to sink. / I'd make a rather handsome king, I think.
  Chorus of peas: The honey! Oh, we know how this will end: / most stickily, for lover and for friend.
  * Zuppo has the honey.
17. The Hand takes Coltello
  (The drawer slides open. The cook needs the baritone to pry open a jar.)
  Meringa: I saw it in the custard: one must go! / I might have said. I only thought you'd know.
18. Coltello is enchanted
  (The company agrees on a story. Far off, Coltello is loaded into the dishwasher.)
  Chorus of peas: Bewitched! And wafted upward by a spell! / That was no hand. We saw it very well.
  Meringa: A little of the spell has splashed on me. / Why, who's that gorgeous creature that I see?
  * Meringa falls for Zuppo.
19. Meringa fetches the napkin
  (Wanting to marry Zuppo, Meringa slips into the linen department, and comes back with the napkin.)
  Meringa: My heart is light as egg white when it speaks: / it foams, it swells, it stands in stiffened peaks!
  Chorus of peas: But who is this, in linen, tall and strange? / We watched it dress, yet marvel at the change.
  * Meringa has the napkin.
20. Forchetta returns, still warm
  (The dishwasher beeps. Enter Forchetta, smelling of lemon. She walks straight into Mestolo. The hot cycle has taken off her prison sentence.)
  Forchetta: I'm home to keep my throne, and keep it warm! / I'm piping hot, and in the finest form.
  Mestolo: Ah. Welcome back. We really meant to write. / You won't be staying, surely, overnight?
  * Forchetta is out of jail.
  * Forchetta vows to keep the throne.
21. Dolcina duels with Forchetta
  (Wanting revenge on Forchetta, Dolcina draws the cocktail sword on Forchetta, who takes eleven minutes to die.)
  Dolcina: On guard! This blade has run an olive through, / and now it comes to do the same to you.
  Forchetta: The road divides. I see the setting sun. / Go, stick a fork in me, for I am done.
  * Forchetta is a ghost.
  * Mestolo and Forchetta are no longer married.
  * Mestolo swears revenge on Dolcina.
  * Mestolo no longer loves Forchetta.
22. Meringa steals the honey
  (Wanting to marry Zuppo, Meringa hides under the napkin, and relieves Zuppo of the honey.)
  Meringa: I'm just a napkin, folded, flat and meek. / Ignore the fact that napkins do not speak.
  Zuppo: Good evening, napkin. What a pleasant chat. / Now, I was holding something. Where is that?
  * Meringa has the honey.
23. Finale
  (The kitchen light goes out. What remains of the company comes forward.)
  Zuppo: I still desire the throne. It's only right: / the soup comes first at dinner, every night.
  Dolcina: I've had revenge, Forchetta, by the cup. / I took it with my little finger up.
  Mestolo: I reign, and I shall ladle out the law / in lumps, lukewarm, and in the middle raw.
  Chorus of peas: Excuse Coltello, still enchanted, please. / Until the spell has drained, you get the peas.
  Forchetta: I'm out of tine. I'm dead, and rather pale. / It's dull, when there is nothing to impale.
  Meringa: I still have hopes to wed young Zuppo. Look: / I've whipped the icing up, and told the cook.
  Chorus of peas: So ends our tale, with one of us laid low. / The rest are laid for breakfast. Off you go.
Zuppo still wants the throne.
Dolcina has had her revenge on Forchetta.
Mestolo reigns over the drawer.
Coltello is still enchanted, and will be out when the cycle ends.
Forchetta is dead, and takes a bow regardless.
Meringa still wants to marry Zuppo.
Stars: 1
