@import "stet/look";

@palette { color: #3f6b45; gray: warm }

:root {
  --font-heading: "Iowan Old Style", "Palatino Linotype", Palatino, Georgia, serif;
  --paper: light-dark(#f8f0e1, #211b17);
  --rule: light-dark(#e2d2b6, #453a30);
}

html, body { background: var(--paper) }

main {
  display: grid;
  grid-template-columns: minmax(0, 1fr) 20rem;
  gap: 0.75rem 1.1rem;
  align-items: start;
  max-width: 100rem;
  margin-inline: auto;
  padding: 0.75rem 1.25rem 1.25rem;
}

.masthead {
  grid-column: 1 / -1;
  display: flex;
  align-items: center;
  gap: 0.5rem 1rem;

  > * { margin-block: 0 }
  h1 { margin-inline-end: auto; font-size: 1.6rem; font-style: italic; font-weight: 500 }
}

.date {
  display: grid;
  line-height: 1.25;

  strong { font: 600 1.15rem var(--font-heading) }
}

canvas { display: block; width: 100% }
#dunes { aspect-ratio: 1200 / 590; cursor: crosshair; outline-offset: -3px }

.land {
  overflow: hidden;
  border-radius: 0.6rem;
  box-shadow: 0 0 0 1px var(--rule), 0 6px 20px -10px #4a2f2080;
}

aside { display: grid; gap: 0.9rem }

.nursery {
  display: grid;
  gap: 0.3rem;

  button {
    display: grid;
    grid-template-columns: auto 1fr auto;
    gap: 0 0.6rem;
    padding: 0.25rem 0.5rem 0.25rem 0.25rem;
    border: 1px solid var(--rule);
    border-radius: 0.55rem;
    background: var(--card);
    text-align: start;
  }

  button[aria-pressed="true"] { border-color: var(--primary); box-shadow: 0 0 0 1.5px var(--primary) }
  button:disabled { opacity: 1; border-color: transparent; background: none }
  canvas { grid-row: span 2; width: 2.6rem; border-radius: 0.35rem; background: #f3d9a8 }
  strong { font: 600 1rem var(--font-heading) }
  small { grid-column: span 2; font-size: 0.78rem; color: var(--muted-foreground) }
  .plugs { font-size: 0.8rem }
}

h2 {
  display: flex;
  align-items: baseline;
  justify-content: space-between;
  gap: 0.5rem;
  margin: 0;
  font: 600 1.15rem var(--font-heading);

  small { font: 0.8rem var(--font-sans); color: var(--muted-foreground) }
}

.finds {
  ul { margin: 0.25rem 0 0; padding: 0; list-style: none }

  button {
    display: flex;
    align-items: center;
    gap: 0.5rem;
    width: 100%;
    padding-block: 0.1rem;
    font-size: 0.875rem;

    &::before { content: ""; width: 0.55rem; height: 0.55rem; border: 1.5px solid #b99a7c; rotate: 45deg }
    &:hover span { text-decoration: underline }
  }

  small { margin-inline-start: auto; color: var(--muted-foreground); font-variant-numeric: tabular-nums }
  .clear::before { border-color: #238799; background: #238799 }
  .clear small { color: light-dark(#166876, #6cc9d8); font-weight: 600 }
}
