@import "stet/look";

@palette { color: #3f6b45; gray: warm }

:root {
  --font-heading: "Iowan Old Style", "Palatino Linotype", Palatino, Georgia, serif;
  --paper: light-dark(#f8f0e1, #211b17);
  --card: light-dark(#fffbf2, #2c2520);
  --rule: light-dark(#e2d2b6, #453a30);
}

html, body { background: var(--paper) }

main {
  display: grid;
  grid-template-columns: minmax(0, 1fr) 20rem;
  gap: 0.75rem 1.1rem;
  align-items: start;
  /* The pictures grow until they fill the height of the window. */
  max-width: max(74rem, (100dvh - 10.8rem) * 1.445 + 23.6rem);
  margin-inline: auto;
  padding: 0.75rem 1.25rem 1.25rem;
}

.masthead {
  grid-column: 1 / -1;
  display: flex;
  align-items: center;
  gap: 0.5rem 1rem;

  > * { margin-block: 0 }
  h1 { margin-inline-end: auto; font-size: 1.6rem; font-style: italic; font-weight: 500 }
}

.date {
  min-width: 10.5rem;
  display: grid;
  line-height: 1.25;

  strong { font: 600 1.15rem var(--font-heading) }
}

canvas { display: block; width: 100% }
#dunes { aspect-ratio: 1200 / 590; cursor: crosshair; outline-offset: -3px }

/* Two quick taps mustn't zoom, and the hint has to come into view along with the dunes. */
#dunes { touch-action: manipulation; scroll-margin-top: 5.5rem }

.land {
  overflow: hidden;
  border-radius: 0.6rem;
  box-shadow: 0 0 0 1px var(--rule), 0 6px 20px -10px #4a2f2080;
}

aside { display: grid; gap: 0.9rem }

.signpost {
  display: flex;
  flex-wrap: wrap;
  align-items: center;
  gap: 0.3rem 0.4rem;

  h2 { flex: 1 0 100%; font-size: 1.3rem }
  button { flex: 1 0 auto }
  small { color: var(--muted-foreground) }
}

.nursery {
  display: grid;
  gap: 0.3rem;

  button {
    display: grid;
    grid-template-columns: auto 1fr auto;
    gap: 0 0.6rem;
    padding: 0.25rem 0.5rem 0.25rem 0.25rem;
    border: 1px solid var(--rule);
    border-radius: 0.55rem;
    background: var(--card);
    text-align: start;
  }

  button[aria-pressed="true"] { border-color: var(--primary); box-shadow: 0 0 0 1.5px var(--primary) }
  button:disabled { opacity: 1; border-color: transparent; background: none }
  canvas { grid-row: span 2; width: 2.6rem; border-radius: 0.35rem; background: #f3d9a8 }
  strong { font: 600 1rem var(--font-heading) }
  small { grid-column: span 2; font-size: 0.78rem; color: var(--muted-foreground) }
  .plugs { font-size: 0.8rem }
}

h2 {
  display: flex;
  align-items: baseline;
  justify-content: space-between;
  gap: 0.5rem;
  margin: 0;
  font: 600 1.15rem var(--font-heading);

  small { font: 0.8rem var(--font-sans); color: var(--muted-foreground) }
}

.finds {
  ul { margin: 0.25rem 0 0; padding: 0; list-style: none }

  button {
    display: flex;
    align-items: center;
    gap: 0.5rem;
    width: 100%;
    padding-block: 0.1rem;
    font-size: 0.875rem;

    &::before { content: ""; width: 0.55rem; height: 0.55rem; border: 1.5px solid #b99a7c; rotate: 45deg }
    &:hover span { text-decoration: underline }
  }

  small { margin-inline-start: auto; color: var(--muted-foreground); font-variant-numeric: tabular-nums }
  .clear::before { border-color: #238799; background: #238799 }
  .clear small { color: light-dark(#166876, #6cc9d8); font-weight: 600 }
}

.chores {
  display: grid;
  justify-items: center;
  padding-inline: 1rem;
  border-inline: 1px solid var(--rule);
  font-size: 0.8rem;

  span { display: flex; gap: 0.15rem; font-size: 1.05rem; color: var(--primary-text) }
  .spent { opacity: 0.22 }
}

.inspector {
  display: flex;
  flex-direction: column;
  gap: 0.6rem;
  min-height: 18.5rem;
  padding: 0.8rem;
  border: 1px solid var(--rule);
  border-radius: 0.6rem;
  background: var(--card);
  font-size: 0.875rem;

  p, dl, dd { margin: 0 }
  dl { display: grid; grid-template-columns: repeat(5, 1fr); gap: 0.55rem }
  dl div { display: block }
  dt { font-size: 0.75rem; color: var(--muted-foreground) }

  dd {
    padding-bottom: 0.4rem;
    background: linear-gradient(#c08a3e 0 0) 0 100% no-repeat, linear-gradient(var(--rule) 0 0) 0 100% no-repeat;
    font: 600 1.2rem var(--font-heading);
  }

  footer { display: flex; flex-wrap: wrap; gap: 0.3rem; margin-top: auto }
  footer button { flex: 1 0 auto; gap: 0.25rem; padding-inline: 0.35rem }
  .story { font: italic 1.05rem/1.35 var(--font-heading) }
  .story small { display: block; margin-top: 0.3rem; font: 0.8rem var(--font-sans) }
}

.growth {
  .climbing { color: light-dark(#1d6a72, #7fd0d6) }
  .spreading { color: light-dark(#8a5a12, #e6b866) }
  div { display: grid; grid-template-columns: repeat(10, 1fr); gap: 2px; margin-top: 0.3rem }

  span {
    display: grid;
    place-items: center;
    height: 1.4rem;
    border-radius: 0.2rem;
    background: color-mix(in srgb, currentcolor 16%, transparent);
  }
}

#cutaway { aspect-ratio: 1200 / 240; cursor: pointer }

.trench {
  position: relative;
  border-top: 3px solid var(--paper);

  header {
    position: absolute;
    inset: 0.3rem 0.8rem auto auto;
    display: flex;
    align-items: center;
    gap: 0.7rem;
    color: #4a2f20;
    color-scheme: light;
  }

  h2 { font-size: 1rem }
  input { width: 9rem }
}

.hint {
  display: flex;
  align-items: center;
  gap: 0.8rem;
  /* The bar is as tall as its longest hint needs, so that the map stays put when that changes. */
  min-height: 3.4rem;
  padding: 0.3rem 0.9rem;
  background: var(--card);

  p { flex: 1; margin: 0; font: 1.05rem/1.2 var(--font-heading) }
  label { flex: none; font-size: 0.875rem }
  &.busy { background: light-dark(#e6efd9, #2b3a28) }
}

.cautions {
  position: relative;
  z-index: 1;
  display: flow-root;
  height: 0;
  padding-inline: 0.4rem;
  pointer-events: none;

  p { width: fit-content; margin: 0.25rem auto 0; padding: 0.15rem 0.6rem; border-radius: 0.4rem; background: var(--card); font-size: 0.85rem; line-height: 1.25 }
}

.account {
  margin: 0;
  padding: 0.15rem 0.9rem 0.45rem;
  background: #5d4636;
  color: #fbeccb;
  font-size: 0.85rem;
}

dialog h2 { margin-bottom: 1rem }
dialog.roster, dialog.satchel { width: min(65rem, 100vw - 2rem); max-width: none }

dialog.road {
  width: min(34rem, 100vw - 2rem);
  max-width: none;

  ol { margin: 1rem 0 0; padding: 0; list-style: none }
  li { position: relative; margin: 0; padding: 0 0 1.2rem 3.8rem }
  li:not(:last-child)::before { content: ""; position: absolute; inset: 3rem auto 0 1.4rem; border-left: 0.2rem solid #c08a3e }
  li:has(+ .shut)::before { border-left: 0.2rem dotted var(--rule) }
  h3 { display: flex; flex-wrap: wrap; align-items: baseline; justify-content: space-between; margin: 0; font: 600 1.15rem var(--font-heading) }
  small { font: 0.8rem var(--font-sans); color: var(--muted-foreground) }
  li p { margin: 0.2rem 0 0.5rem }
  strong { margin-inline-end: 0.8rem; color: var(--primary-text) }
  .again { margin-block: 0.25rem; vertical-align: baseline }

  .emblem {
    position: absolute;
    left: 0;
    display: grid;
    place-items: center;
    width: 3rem;
    height: 3rem;
    border-radius: 50%;
    background: #f3d9a8;
    color: #4a2f20;
    font-size: 1.4rem;
  }

  .stop-gale_gap .emblem { background: #e39a73 }
  .stop-salt_wells .emblem { background: #cfe6e8 }
  .shut .emblem { opacity: 0.4 }
}

dialog.letter {
  width: min(38rem, 100vw - 2rem);
  max-width: none;
  background: var(--paper);

  h2 { font-size: 1.7rem; font-style: italic; font-weight: 500 }
  p, li { font: 1.08rem/1.4 var(--font-heading); color: inherit }
}

/* The focus starts on the footer's button, and mustn't scroll a long dialog away from its top. */
dialog:is(.letter, .road) footer { position: sticky; bottom: -1.5rem; margin-bottom: -1.5rem; padding-block: 0.5rem 1.5rem; background: inherit }

/* On a narrow screen the pictures scroll sideways, so that a plot stays big enough to touch. */
@media (max-width: 62rem) {
  main { grid-template-columns: minmax(0, 1fr); padding-inline: 0.6rem }
  aside { display: contents }
  .masthead, .signpost, .nursery { order: -1 }
  .signpost h2 { flex-basis: auto; font-size: 1.15rem }
  .signpost button { flex-grow: 0 }
  .nursery { grid-template-columns: repeat(auto-fit, minmax(15rem, 1fr)) }
  .trench header { inset-inline: 31% auto }
  .masthead { flex-wrap: wrap; justify-content: space-between; gap: 0.3rem 0.5rem }
  .masthead .primary { flex-grow: 1 }
  .chores { border: 0; padding: 0 }
  .date { text-align: end }
  .hint { min-height: 4rem }
  .hint p { font-size: 0.92rem }
  .hint.busy label { display: none }
  .pictures { overflow-x: auto }
  .pictures > * { min-width: 46rem }
  .account { padding-top: 0.45rem }

  /* Without their empty trays, the chosen clump's buttons come up close to the dunes. */
  .nursery button:disabled, .nursery:not(:has(:enabled)) { display: none }
  .inspector { min-height: 0 }
  .inspector footer { order: -1 }
}

/* On a small phone, the longest hint can take four lines. */
@media (max-width: 23rem) {
  .hint { min-height: 5.1rem }
}
