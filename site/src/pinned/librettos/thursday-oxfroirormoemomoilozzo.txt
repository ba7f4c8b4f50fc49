1. A love duet
  (At the court of King Mestolo, two spoons swear that nothing will part them. Overhead, a pot begins to simmer.)
  Dolcina: We two shall lie together, spoon in spoon! / Oh, promise that you won't be leaving soon.
  Zuppo: No power above could tear me from this drawer! / I swear that I shall stay forever mo—
2. The Hand takes Zuppo
  (The drawer slides open. The cook needs the tenor to stir the soup.)
  Dolcina: Come back! We had not finished the duet! / We haven't even reached the high note yet!
3. Zuppo is exiled
  (The company agrees on a story. Far off, Zuppo is loaded into the dishwasher.)
  Chorus of peas: Banished! Beyond the toaster and the tiles, / to wander on the countertop for miles!
  Dolcina: If crowns can banish, crowns can call you home. / I'll take the throne, by all my nickel chrome!
  * Dolcina sets her heart on the throne.
4. Forchetta fetches the vinegar
  (Wanting revenge on Coltello, Forchetta rummages among the old batteries, and comes back with the vinegar.)
  Forchetta: I have four points to make, and each is keen. / I'll make them all in one alarming scene.
  Chorus of peas: The vinegar! We shudder in our pods. / That's not for salad. Help us, kitchen gods!
  * Forchetta has the vinegar.
5. Meringa fetches the honey
  (Wanting to marry Mestolo, Meringa follows a sticky trail to the back of the drawer, and comes back with the honey.)
  Meringa: My heart is light as egg white when it speaks: / it foams, it swells, it stands in stiffened peaks!
  Chorus of peas: The honey! Oh, we know how this will end: / most stickily, for lover and for friend.
  * Meringa has the honey.
6. The Hand takes Coltello
  (The drawer slides open. The cook needs the baritone to pry open a jar.)
  Meringa: I saw it in the custard: one must go! / I might have said. I only thought you'd know.
7. Coltello is presumed dead
  (The company agrees on a story. Far off, Coltello is loaded into the dishwasher.)
  Chorus of peas: Dead! Dead and drowned, and never to be found! / Please disregard that distant clinking sound.
  Meringa: No accident was this! I know who smiled. / My grief is stainless, and my wrath is wild!
  * Meringa swears revenge on Forchetta.
8. Meringa fetches the shopping list
  (Wanting revenge on Forchetta, Meringa goes through the royal archive of takeout menus, and comes back with the shopping list.)
  Meringa: I've curdled better cream than you, my sweet. / There's no one in this drawer I cannot beat.
  Chorus of peas: The shopping list! In such a dreadful scrawl, / it might accuse just anyone at all.
  * Meringa has the shopping list.
9. Zuppo returns, still warm
  (The dishwasher beeps. Enter Zuppo, smelling of lemon. He walks straight into Mestolo.)
  Zuppo: I've crossed the boiling seas, the rinse, the dry! / And who should rule this drawer, I ask, but I?
  Mestolo: You're home! So soon! We said it was for life. / How nice. We were just running low on strife.
  * Zuppo sets his heart on the throne.
10. Meringa denounces Forchetta
  (Wanting revenge on Forchetta, Meringa shows the court the shopping list, and Forchetta is sent to the toast rack.)
  Meringa: See here! “Two leeks, a lemon, and some thyme.” / A cipher! And the proof of monstrous crime!
  Forchetta: I never met those leeks! It's all a lie! / Must I, like toast, be racked until I'm dry?
  * Forchetta is in jail.
  * Forchetta swears revenge on Meringa.
11. Mestolo fetches the napkin
  (Wanting to marry Forchetta, Mestolo slips into the linen department, and comes back with the napkin.)
  Mestolo: Though old and dented, drooping at the rim, / I find that I am loving to the brim.
  Chorus of peas: But who is this, in linen, tall and strange? / We watched it dress, yet marvel at the change.
  * Mestolo has the napkin.
12. The Hand takes Dolcina
  (The drawer slides open. The cook needs the soprano to stir the tea.)
  Zuppo: The Hand! I know that grip, that dreadful thumb! / Keep singing, everyone. Or, failing, hum.
13. Dolcina is enchanted
  (The company agrees on a story. Far off, Dolcina is loaded into the dishwasher.)
  Chorus of peas: Bewitched! And wafted upward by a spell! / That was no hand. We saw it very well.
  Zuppo: A little of the spell has splashed on me. / Why, who's that gorgeous creature that I see?
  * Zuppo falls for Mestolo.
14. Mestolo rescues Forchetta
  (Wanting to marry Forchetta, Mestolo smuggles Forchetta out of the toast rack.)
  Mestolo: Get underneath this napkin, and be quick! / We'll leave as laundry. It's the oldest trick.
  Forchetta: O freedom! O the sweet and open air! / Though I have crumbs just simply everywhere.
  * Forchetta is out of jail.
15. Coltello returns, still warm
  (The dishwasher beeps. Enter Coltello, smelling of lemon. He walks straight into Mestolo.)
  Coltello: I live! I'm warm! I'm cleaner than before! / And you look far too cozy in my drawer.
  Mestolo: Alive! Well, well. We've had the wake, you know. / We ate the sandwiches an hour ago.
  * Coltello swears revenge on Mestolo.
16. Mestolo serenades Forchetta
  (Wanting to marry Forchetta, Mestolo sings at Forchetta until the glasses ring.)
  Mestolo: I see myself in you, though upside down! / Oh, smile on me, and I shall see a frown.
  Forchetta: What voice is this, that sets me all a-ring? / I'm yours! I'm yours! You hardly had to sing.
  * Forchetta falls for Mestolo.
17. The Hand takes Mestolo
  (The drawer slides open. The cook needs the bass to serve the gravy.)
  Forchetta: Again! And in the middle of a bar! / Does no one up there know just who we are?
18. Mestolo is presumed dead
  (The company agrees on a story. Far off, Mestolo is loaded into the dishwasher.)
  Chorus of peas: Deceased! Quite suddenly, and upward too! / A thing that opera singers often do.
  Forchetta: I'll weep until I rust, and when I'm through, / I know who did it. Yes, I do mean you.
  * The throne is empty.
  * Forchetta swears revenge on Coltello.
  * Zuppo no longer loves Mestolo.
  * Forchetta no longer loves Mestolo.
  * Meringa no longer loves Mestolo.
19. Coltello kneels to Forchetta
  (Wanting revenge on Mestolo, Coltello bends before Forchetta, with an audible creak.)
  Coltello: Behold, I bend! It's bad for me, I know. / Forgive me, and I'll straighten up and go.
  Forchetta: Oh, do get up. I've let it soak all night, / and now the grudge wipes off. It's quite all right.
  * Forchetta forgives Coltello.
20. Dolcina returns, still warm
  (The dishwasher beeps. Enter Dolcina, smelling of lemon. She walks straight into Coltello.)
  Dolcina: I wake! The spell dissolves in lemon steam! / And you, whoever you may be: my dream!
  Coltello: Who, me? I only happened to stand here. / You're dripping on my handle. Oh. Oh dear.
  * Dolcina falls for Coltello.
21. Zuppo rallies the peas
  (Wanting the throne, Zuppo makes the peas a number of promises.)
  Zuppo: O peas! Too long they've chased you round the plate! / Roll out with me, and be a mighty state!
  Chorus of peas: Hurrah! We are as like as we can be, / and back whoever spoke most recently!
  * The peas back Zuppo.
22. Zuppo takes the crown
  (Wanting the throne, Zuppo puts on the bottle cap of state.)
  Zuppo: An empty throne! A crown without a head! / I'll mind it for a while, until I'm dead.
  Chorus of peas: Long live the crown, and what may be below! / We always liked you best, we'll have you know.
  * Zuppo wears the crown.
23. Finale
  (The kitchen light goes out. What remains of the company comes forward.)
  Zuppo: I reign! And by my first and best decree, / the soup shall henceforth come and visit me.
  Dolcina: Still hoping that Coltello will propose, / I warmed the pot so long ago, it froze.
  Chorus of peas: We mourn Mestolo, dead, or so presumed, / and, when the cycle ends, to be exhumed.
  Coltello: I still intend revenge, Mestolo. Quake! / With this dull edge, who knows how long I'll take?
  Forchetta: I've nothing left to want, no points to score. / A polish, please, between the tines. All four.
  Meringa: I'm still in quite a froth, Forchetta. Flee! / Revenge is not yet set, but it will be.
  Chorus of peas: We promised you a tragedy. Instead, / we're very sorry, nobody is dead.
Zuppo reigns over the drawer.
Dolcina still wants to marry Coltello.
Mestolo is still presumed dead, and will be out when the cycle ends.
Coltello still wants revenge on Mestolo.
Forchetta wants nothing but a good polish.
Meringa still wants revenge on Forchetta.
Stars: 1
