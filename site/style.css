@import "stet/look";

@palette { color: #3f6b45; gray: warm }

:root {
  --font-heading: "Iowan Old Style", "Palatino Linotype", Palatino, Georgia, serif;
  --paper: light-dark(#f8f0e1, #211b17);
  --rule: light-dark(#e2d2b6, #453a30);
}

body { background: var(--paper) }

main {
  max-width: 100rem;
  margin-inline: auto;
  padding: 0.75rem 1.25rem 1.25rem;
}

.masthead {
  display: flex;
  align-items: center;
  gap: 0.5rem 1rem;

  h1 { margin-inline-end: auto; font-size: 1.6rem; font-style: italic; font-weight: 500 }
}

.date {
  display: grid;
  line-height: 1.25;

  strong { font: 600 1.15rem var(--font-heading) }
}

canvas { display: block; width: 100% }
#dunes { aspect-ratio: 1200 / 590 }
