# Reviews

## 2027-01-08, after the farewells (98b777e)

**No bug found.**

### What was tried

All but the last was done on the built site, in Chromium.

- 484 random evenings, with prompts, on all seven nights, at 1280 by 800 and 320 by 640. No borrowed singer sang, and every card and preview came true. Each finale had six endings, farewells that named the right characters, the right avenger and the right closing couplet. The libretto matched the stage, the finale fit the larger window, and nothing on stage scrolled sideways.
- A whole finale, for the order of the mouths and the pitch of each voice, and leaving it for the libretto in mid-verse.
- Double clicks on the finale, Start over and the dialogs, at seven or more window sizes. Play by keyboard.
- Two tabs, Undo, Start over, full storage, damaged saves and a killed browser. Links that were cut short, misspelled or 20,000 letters long.
- The planner, against a search of every deed in 3,000 evenings: to three steps, and to four in 400 of them for a desire that it had passed over. It missed one plan, of the known kind (4, below).

### For the owner to decide

README.md names each of these, so none counts as a bug.

1. **A killed browser loses moves, with no notice.** From `monday-ox`, follow Meringa twice and kill Chromium. It reopens at "Zuppo is exiled", two scenes back.
2. **One unreadable move empties the whole season.** A save with a finished Monday, and `{"follow":"nobody"}` in Friday, opens with no evenings at all. There's a notice, and the text is set aside, but the page has no way to bring Monday back. A link doesn't help, since it can be read but not played on.
3. **The closing chorus can mourn a death that the finale doesn't show.** After `friday-oxffoilozzoxdodoipmcroffo`, it sings of "one of us laid low", but nobody in the list is dead. Coltello was killed and then borrowed, and is only "presumed dead". In 38 of the 484 evenings, the only ghost was in the dishwasher.
4. **The plan that nobody thinks of costs revenges too.** After `monday-oxlloxlozdoxzozoe`, Zuppo passes over his love for Dolcina, as README.md says. After `saturday-oirloxpmcmomroeroazmroxvmz`, Meringa likewise passes over her revenge on Forchetta, which overthrowing, bewitching and marrying Mestolo would win. Both still get a scheme, for the throne.
5. **Only five of the six sing their own farewell.** The ticket has each sung in its singer's voice, but one singer is always borrowed at the finale, and SPEC.md forbids that one to sing. The peas sing it instead.
