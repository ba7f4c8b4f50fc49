# Reviews

## 2027-01-08, after the farewells (98b777e)

**No bug found.**

### What was tried

All but the last was done on the built site, in Chromium.

- 484 random evenings, with prompts, on all seven nights, at 1280 by 800 and 320 by 640. No borrowed singer sang, and every card and preview came true. Each finale had six endings, farewells that named the right characters, the right avenger and the right closing couplet. The libretto matched the stage, the finale fit the larger window, and nothing on stage scrolled sideways.
- A whole finale, for the order of the mouths and the pitch of each voice, and leaving it for the libretto in mid-verse.
- Double clicks on the finale, Start over and the dialogs, at seven or more window sizes. Play by keyboard.
- Two tabs, Undo, Start over, full storage, damaged saves and a killed browser. Links that were cut short, misspelled or 20,000 letters long.
- The planner, against a search of every deed in 3,000 evenings: to three steps, and to four in 400 of them for a desire that it had passed over. It missed one plan, of the known kind (4, below).

### For the owner to decide

README.md names each of these, so none counts as a bug.

1. **A killed browser loses moves, with no notice.** From `monday-ox`, follow Meringa twice and kill Chromium. It reopens at "Zuppo is exiled", two scenes back.
2. **One unreadable move empties the whole season.** A save with a finished Monday, and `{"follow":"nobody"}` in Friday, opens with no evenings at all. There's a notice, and the text is set aside, but the page has no way to bring Monday back. A link doesn't help, since it can be read but not played on.
3. **The closing chorus can mourn a death that the finale doesn't show.** After `friday-oxffoilozzoxdodoipmcroffo`, it sings of "one of us laid low", but nobody in the list is dead. Coltello was killed and then borrowed, and is only "presumed dead". In 38 of the 484 evenings, the only ghost was in the dishwasher.
4. **The plan that nobody thinks of costs revenges too.** After `monday-oxlloxlozdoxzozoe`, Zuppo passes over his love for Dolcina, as README.md says. After `saturday-oirloxpmcmomroeroazmroxvmz`, Meringa likewise passes over her revenge on Forchetta, which overthrowing, bewitching and marrying Mestolo would win. Both still get a scheme, for the throne.
5. **Only five of the six sing their own farewell.** The ticket has each sung in its singer's voice, but one singer is always borrowed at the finale, and SPEC.md forbids that one to sing. The peas sing it instead.

## 2027-01-08, a second look (2a7fe38)

**No bug found.** This review went where the one above didn't.

### What was tried

On the built site, in Chromium:

- Printing the libretto, on A4 and Letter, in landscape, and with backgrounds in dark mode. Copying its link.
- Reading a friend's link in mid-evening, playing on, and going Back to the page that the browser had cached. A frozen tab, while another moved. Both caught up, and no move was lost.
- A whole evening with storage forbidden. It plays, and says that it isn't saved.
- A whole evening by double taps, on two phones, a phone on its side and a tablet, with the dialogs. Holding down Enter on a cue, a card, Undo and Start over. Each counted once.
- One scene and its libretto at widths from 296 to 1,400, where nothing scrolled sideways, and in forced colors.
- The two positions that were found hardest to plan for, and the Season with seven finished nights. Each took about half a second or less, with the processor slowed six times.

On the rules alone, in a scratch copy:

- 40,000 evenings steered toward murders, weddings, jailings and hoarded props. Nothing panicked, no plan failed its check, and the news of lost loves was true. None left the drawer with nobody alive, nor did a search for that, so that case is untried.
- The planner, against a search of every deed to its full five steps, for 887,000 desires in 20,000 evenings. No scheme was longer than it had to be. It missed 284 plans, and each was an overthrow and then the honey, the kind that README.md names.

### For the owner to decide

1. **The plan that nobody thinks of can leave a singer with no scheme at all,** even in Act I. After `tuesday-oemfoeprh`, Meringa has just been slipped the honey, and "sees no way" to either of her desires. Rallying the peas, fetching the sword, and overthrowing, bewitching and marrying Mestolo would win both. In 174 of the 284 misses, the singer had no other scheme.
2. **A haunting ends without a word, and takes its star along.** After `wednesday-oivmdffoifofmoepzvzofoer`, "Forchetta haunted" is lit, though Mestolo, who haunts her, is in the dishwasher. Press "Make room", and the star goes out. The news says that he's alive again, but neither it nor Help says that a haunting lasts through a borrowing and ends at the return.
3. **In print, an act's heading can be split across pages.** Print `monday-oxpdsddoxfozafrfoefomoxvmfmommo` on A4. "Act II" is alone at the foot of page 3, and its setting and first scene are on page 4. No words are lost.
