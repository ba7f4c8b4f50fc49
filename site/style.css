@import "stet/look";

@palette { color: #a3203a; gray: warm }

:root {
  --font-sans: "Iowan Old Style", "Palatino Linotype", Palatino, Georgia, "Liberation Serif", serif;
  --font-heading: var(--font-sans);
  --font-size: 17px;
  --ink: #2b1d2a;
}

/* Each singer's color is that of their costume. */
.zuppo { --costume: #2569a6 }
.dolcina { --costume: #b93d69 }
.mestolo { --costume: #a04a22 }
.coltello { --costume: #24705a }
.forchetta { --costume: #bb2238 }
.meringa { --costume: #6c43a8 }
.chorus { --costume: #4a7219 }

/* A browser won't paint with a gradient that's inside `display: none`. */
.paints { position: absolute; width: 0; height: 0 }
.ink { stroke: var(--ink); stroke-width: 2; stroke-linecap: round; stroke-linejoin: round }
.glint { fill: none; stroke: #fff; stroke-width: 3.5 }

.portrait {
  flex: none;
  width: var(--portrait-width, 3.4rem);
  height: auto;
  border-radius: 2rem 2rem 0.4rem 0.4rem;
  background: color-mix(in srgb, var(--costume) 45%, #f6e7c8);
}
