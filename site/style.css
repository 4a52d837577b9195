@import "stet/look";

@palette { color: #2c6650; gray: warm }

/* This sheet has what every screen shares. Each view's own styles are in a sheet beside it. */
:root {
  --radius: 0.6rem;
  --font-heading: "Iowan Old Style", "Palatino Linotype", Palatino, Georgia, serif;
  --paper: light-dark(#faf7ef, #161513);
  --floor: light-dark(#efe9dc, #22201b);
  --on-tone: light-dark(#fff, #161513);
  --ink: light-dark(#1d1c1a, #f6f3e6);
}

html, body { background: var(--paper) }
h1, h2 { font-family: var(--font-heading); letter-spacing: 0 }
main { max-width: 84rem; margin-inline: auto; padding: clamp(0.6rem, 2vw, 1.25rem); overflow-wrap: break-word }
[role="tabpanel"] { margin: 0; padding: 0 }
button { touch-action: manipulation }

/* A method's color comes from its id. The grays are kept for those who have no method. */
.tone-0 { --tone: light-dark(#c2561d, #f29a63) }
.tone-1 { --tone: light-dark(#997200, #e6c14e); --wash: #fc0 }
.tone-2 { --tone: light-dark(#3a8540, #7fca82) }
.tone-3 { --tone: light-dark(#1478ad, #69b9e8) }
.tone-4 { --tone: light-dark(#6d4fc2, #b19cf2) }
.tone-5 { --tone: light-dark(#c43c7c, #f28bb9) }
.tone-6 { --tone: light-dark(#08807d, #55cbc5) }
.tone-7 { --tone: light-dark(#87573a, #cba083) }
.tone-8 { --tone: light-dark(#2f479e, #93a6f0) }
.tone-9 { --tone: light-dark(#a82632, #f08484) }
.tone-wood { --tone: #b58a56; --wash: #ffc46b }
.tone-stuck { --tone: light-dark(#3c4048, #cfd3da) }
.tone-unobserved { --tone: light-dark(#8d8571, #807a6c) }

.with-sidebar {
  display: grid;
  grid-template-columns: minmax(0, 1fr) 23rem;
  align-items: start;
  gap: 1.1rem;
}

@media (width < 62rem) {
  .with-sidebar { grid-template-columns: minmax(0, 1fr) }
}

.pile { display: grid; grid-template-columns: minmax(0, 1fr); align-content: start; gap: 0.9rem }

.panel {
  display: grid;
  grid-template-columns: minmax(0, 1fr);
  align-content: start;
  gap: 0.7rem;
  padding: 0.9rem 1rem 1rem;
  border: 1px solid var(--border);
  border-radius: 0.9rem;
  background: var(--card);
}

.panel > header { display: flex; flex-wrap: wrap; align-items: center; justify-content: space-between; gap: 0.3rem 1rem }
.panel h2 { margin: 0; font-size: 1.2rem }
.panel :is(ul, ol) { margin: 0; padding: 0; list-style: none }
.panel :is(p, li) { margin: 0 }

.toolbar { display: flex; flex-wrap: wrap; align-items: center; gap: 0.5rem }
.toolbar p { flex: 1 1 16rem; margin: 0; color: var(--muted-foreground); font-size: 1rem }

@media (width < 36rem) {
  .toolbar p { flex-basis: 100%; font-size: inherit }
}

/* The observer's own words. */
.note { display: block; color: var(--muted-foreground); font: italic 1.05em / 1.3 var(--font-heading) }

/* In the replay, a marker's tooltip can lie over the marker below it, which has to stay in reach.
   This relies on app.stet drawing the tooltips before <main>. */
.tip:has(~ main .track) { pointer-events: none }
