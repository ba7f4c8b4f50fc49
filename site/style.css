@import "stet/look";

@palette { color: #a3203a; gray: warm }

:root {
  --font-sans: "Iowan Old Style", "Palatino Linotype", Palatino, Georgia, "Liberation Serif", serif;
  --font-heading: var(--font-sans);
  --font-size: 17px;
  --ink: #2b1d2a;
  --faded-ink: #65525a;
  --cream: #fbf2dc;
  --rule: #e0cfa8;
  --gold: #efc765;
  --velvet: #8f1830;
  --house: #231019;
}

@media screen {
  html { background: var(--house) }
  body { background: radial-gradient(70rem 34rem at 35% 0, #4a1a2a, transparent) no-repeat }
}

.paper { padding: 0.8rem 1.1rem; border-radius: 0.5rem; background: var(--cream); color: var(--ink) }
.caption { margin: 0; font-size: 0.75rem; letter-spacing: 0.09em; text-transform: uppercase; color: var(--faded-ink) }

.leaflet { width: min(47rem, 100vw - 1.5rem); max-width: none; padding: 1.2rem }
.leaflet header { display: flex; align-items: center; justify-content: space-between }
.leaflet h2 { margin: 0; font-size: 1.6rem; font-style: italic; color: var(--velvet) }

.ghost:hover:enabled, .ghost[aria-pressed="true"] { background: #c9974033 }

/* The one button that moves the evening on. */
.cue {
  height: auto;
  padding: 0.7rem 1.2rem;
  border: none;
  background: var(--gold);
  color: var(--ink);
  font-size: 1.15rem;
  font-weight: 700;
}

.cue:hover { background: #ffe08e }

/* Each singer's color is that of their costume. */
.zuppo { --costume: #2569a6 }
.dolcina { --costume: #b93d69 }
.mestolo { --costume: #a04a22 }
.coltello { --costume: #24705a }
.forchetta { --costume: #bb2238 }
.meringa { --costume: #6c43a8 }
.chorus { --costume: #4a7219 }

/* A browser won't paint with a gradient that's inside `display: none`. */
.paints { position: absolute; width: 0; height: 0 }
.ink { stroke: var(--ink); stroke-width: 2; stroke-linecap: round; stroke-linejoin: round }
.glint { fill: none; stroke: #fff; stroke-width: 3.5 }

.portrait {
  flex: none;
  width: var(--portrait-width, 3.4rem);
  height: auto;
  border-radius: 2rem 2rem 0.4rem 0.4rem;
  background: color-mix(in srgb, var(--costume) 45%, #f6e7c8);
}

.tableau { display: block; width: 100%; height: auto; border-radius: 0.8rem 0.8rem 0 0 }
.spectral { opacity: 0.72; filter: grayscale(1) brightness(1.35) drop-shadow(0 0 7px #9fe8ff); translate: 0 -16px }

/* Only the stage moves. The same pictures stand still in the libretto. */
@media (prefers-reduced-motion: no-preference) {
  #stage .figure { transition: transform 0.7s ease-in-out; animation: enter 0.6s ease-out }
  #stage .figure.lifted { transition-delay: 0.5s }
  #stage .hand { animation: reach 0.5s ease-out }
  #stage .singing .body { animation: sway 1.1s ease-in-out infinite alternate }
  #stage .body.spectral { animation: hover 1.6s ease-in-out infinite alternate }
  #stage .singing .pea, #stage .mote { animation: bob 1.2s ease-in-out infinite alternate }
  #stage .singing .pea { animation-duration: 0.25s }
  #stage .flame { animation: flicker 0.9s ease-in-out infinite alternate }

  #stage .open-mouth {
    transform-box: fill-box;
    transform-origin: top;
    animation: sing 0.22s ease-in-out infinite alternate;
  }
}

@keyframes enter { from { opacity: 0; translate: 0 -60px } }
@keyframes reach { from { translate: 330px -380px } }
@keyframes sway { from { rotate: -1.5deg } to { rotate: 1.5deg } }
@keyframes hover { to { translate: 0 -26px } }
@keyframes bob { to { translate: 0 -5px } }
@keyframes flicker { to { opacity: 0.7 } }
@keyframes sing { to { scale: 0.9 0.55 } }
