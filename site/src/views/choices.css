.choices { grid-area: choices; display: flex; flex-direction: column; gap: 0.7rem; outline: none }
h2 { margin: 0; font-size: 1.4rem; color: var(--gold) }
p { margin: 0; line-height: 1.35 }

.choice {
  position: relative;
  display: flex;
  align-items: center;
  gap: 0.8rem;
  padding: 0.65rem 0.8rem;
  text-align: start;
  white-space: normal;
  cursor: pointer;
  transition: box-shadow 0.15s;
}

.choice:hover, .choice:focus-visible { box-shadow: 0 0 0 2px var(--house), 0 0 0 5px var(--gold); outline-color: transparent }
.emblem { flex: none; width: 4.4rem }
.wording { display: grid; flex: 1; gap: 0.25rem; line-height: 1.3 }
strong { font-size: 1.15rem; color: var(--costume, var(--velvet)) }
em { font-size: 0.95rem; color: var(--faded-ink) }

.passion {
  position: absolute;
  top: calc(50% + 0.9rem);
  left: 3.2rem;
  display: flex;
  padding: 0.2rem;
  border-radius: 50%;
  background: var(--costume);
  color: #fff;
  font-size: 0.85rem;
}

.afresh {
  position: absolute;
  top: -0.4rem;
  right: 0.6rem;
  padding: 0 0.45rem;
  border-radius: 0.2rem;
  background: var(--gold);
  font-size: 0.78rem;
  font-weight: 700;
  rotate: 2deg;
}

.bystander { --portrait-width: 2.6rem; display: flex; align-items: center; gap: 0.8rem; padding-inline: 0.8rem }
.bystander.away { opacity: 0.7; filter: grayscale(1) }
