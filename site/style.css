@import "stet/look";

/* Ember and warm clay. The build works out the page's other colors from these. */
@palette { color: #a8451f; gray: warm }

:root {
  --font-heading: "Iowan Old Style", "Palatino Linotype", Palatino, Georgia, "Liberation Serif", serif;
  --radius: 10px;

  /* The glaze is always blue and the firing orange. Scores are green, or rose if they're poor. */
  --glaze: light-dark(#27549b, #9dbdf5);
  --firing: light-dark(#a3430f, #f7ab77);
  --both: light-dark(#7b3382, #e0a8e6);
  --good: light-dark(#23603f, #9bd9b4);
  --poor: light-dark(#9c2237, #f7a8b4);
  --shelf: light-dark(#ece2d3, #4a413a);
  --paper: light-dark(#f7f1e8, #26201c);
}

/* The frame, and text */
h1 { font-size: 2rem; line-height: 1.15 }
h2 { font-size: 1.4rem }
h2, h3 { font-family: var(--font-heading) }
h1, h2, h3, p, dd { overflow-wrap: anywhere }
.brand { font-family: var(--font-heading); font-size: 1.15rem }
.shell > header { background: var(--paper) }
.columns { align-items: start }
.editor { max-width: 44rem }
.fields {
  display: grid;
  grid-template-columns: repeat(auto-fit, minmax(min(12rem, 100%), 1fr));
  gap: 1rem;
}
.fields input { width: 100% }

.facts { display: flex; flex-wrap: wrap; gap: .75rem 2.5rem }
.facts dt { font-size: .8rem; font-weight: 400; color: var(--muted-foreground) }
.facts dd { margin: 0; font-weight: 500 }
main > .alert { max-width: none }
.notes {
  max-width: 44rem;
  padding-inline-start: .9rem;
  border-inline-start: 3px solid var(--border);
  white-space: pre-line;
}

/* Pictures of pots */
:where(.picture:not(.wide-only)) { display: block }
.picture {
  flex: none;
  width: 2.5rem;
  aspect-ratio: 1;
  overflow: hidden;
  border-radius: var(--radius);
  background: var(--shelf);
}
.picture.medium { width: 4.5rem; margin-inline-end: .5rem }
.picture > * { display: block; width: 100%; height: 100%; object-fit: cover }
.with-picture { display: flex; align-items: center; gap: .75rem }

/* Forms */
.choices {
  display: grid;
  grid-template-columns: repeat(auto-fill, minmax(4.1rem, 1fr));
  gap: .4rem;
  width: 100%;
}
.choices label {
  position: relative;
  display: flex;
  flex-direction: column;
  align-items: center;
  gap: 0;
  padding: .25rem;
  border: 2px solid transparent;
  border-radius: var(--radius);
  background: var(--shelf);
  font-size: .75rem;
  text-transform: capitalize;
}
.choices svg { width: 100%; height: auto }
.choices input {
  position: absolute;
  inset: 0;
  width: 100%;
  height: 100%;
  margin: 0;
  opacity: 0;
  cursor: pointer;
}
.choices label:has(:checked) { border-color: var(--primary) }
.choices label:has(:focus-visible) { outline: 2px solid var(--ring); outline-offset: 2px }
.glaze-picker { display: grid; grid-template-columns: minmax(0, 1fr); gap: .375rem }
.glaze-picker .field-error { flex-basis: 100%; padding: 0 .4rem .2rem }
.ingredients { display: grid; justify-items: start; gap: .5rem }
.ingredient {
  display: grid;
  grid-template-columns: 1fr 6rem auto;
  align-items: start;
  gap: .5rem;
  width: 100%;
}
.ingredient input { width: 100% }
.draft button + button { margin-inline-start: .5rem }
main > .draft { max-width: 30rem; margin: 1.5rem auto 0 }

/* Scores and verdicts */
.score {
  --tone: var(--good);
  padding: .15em .5em;
  border-radius: .4em;
  background: color-mix(in srgb, var(--tone) 14%, var(--card));
  color: var(--tone);
  font-weight: 700;
  font-variant-numeric: tabular-nums;
  white-space: nowrap;
}
.score.poor { --tone: var(--poor) }
.score.unrated {
  --tone: var(--muted-foreground);
  padding-inline: 0;
  background: none;
  font-weight: 400;
}

.verdict-glaze { --tone: var(--glaze) }
.verdict-firing { --tone: var(--firing) }
.verdict-both { --tone: var(--both) }
.verdict-neither { --tone: var(--foreground) }
.verdict-too_few { --tone: var(--muted-foreground) }
.badge.verdict { background: color-mix(in srgb, var(--tone) 11%, var(--card)); color: var(--tone) }

.to-rate {
  margin-inline-start: .4em;
  padding: .05em .45em;
  border-radius: 1em;
  background: var(--primary);
  color: var(--primary-foreground);
  font-size: .8em;
  font-weight: 700;
}

/* Tiles */
.tiles {
  --tile: 9.5rem;
  display: grid;
  grid-template-columns: repeat(auto-fill, minmax(var(--tile), 1fr));
  gap: 1rem;
  padding: 0;
  list-style: none;
}
.tiles.roomy { --tile: 15rem }
.tile {
  position: relative;
  display: flex;
  flex-direction: column;
  margin: 0;
  padding: 0;
  overflow: hidden;
}
.tile .picture { width: 100%; aspect-ratio: 5 / 4; border-radius: 0 }
.tile .caption {
  display: flex;
  flex: 1;
  flex-direction: column;
  gap: .15rem;
  padding: .75rem;
  overflow-wrap: anywhere;
}
.tile a { color: inherit; font-weight: 600; text-decoration: none }
.tile a::after { content: ""; position: absolute; inset: 0 }
.tile:has(a:hover) { border-color: var(--primary) }
.tile .caption > .row { gap: .35rem; margin-top: auto; padding-top: .4rem }

/* The screens' own layouts */
main > .shelf { margin-top: 2.25rem }
.empty { max-width: none; border: 1px dashed var(--border); border-radius: var(--radius) }
.people > li { align-items: center; gap: .75rem }
.first-steps { align-items: stretch; padding: 0; list-style: none }
.first-steps li { margin: 0 }
.first-steps svg { width: 2rem; height: 2rem; color: var(--primary-text) }

.pot-summary {
  display: grid;
  grid-template-columns: 17rem 1fr;
  align-items: start;
  gap: 1.25rem 2rem;
}
.pot-summary .picture { width: 100% }
.pot-summary .picture img, .roomy .picture img { object-fit: contain }
.glaze-body {
  display: grid;
  grid-template-columns: 23rem 1fr;
  align-items: start;
  gap: 2rem;
  margin-top: 1.75rem;
}
.glaze-body > * { min-width: 0 }
.glaze-body h3 { font-size: 1.15rem }
.glaze-body .combined { margin-top: 1rem }
@media (width < 44rem) {
  .pot-summary, .glaze-body { grid-template-columns: 1fr }
  h1 { font-size: 1.7rem }
  .pot-summary .picture { aspect-ratio: 3 / 2 }
}

/* Signing in */
.refusal { max-width: 30rem; margin: 15vh auto 0 }
.refusal h1 { font-size: 1.5rem }

.welcome {
  display: grid;
  grid-template-columns: repeat(auto-fit, minmax(min(20rem, 100%), 1fr));
  align-items: center;
  gap: 2rem 4rem;
  min-height: 100dvh;
  padding: 2rem max(1.25rem, 50% - 30rem);
  background: var(--paper);
}
.parade { display: grid; grid-template-columns: repeat(4, 1fr) }
.parade > svg { width: 100%; height: auto }
.welcome h1 { font-size: 2.75rem }
.welcome .pitch { font-size: 1.1rem; color: var(--muted-foreground) }

.sign-in { width: 100%; max-width: 24rem; margin-inline: auto }
.signed-out { visibility: hidden }
.sign-in-again { width: 26rem; border: 0; background: none; box-shadow: none }
.sign-in-again[open] { display: grid; gap: 1rem }
.sign-in-again > .row { order: -1 }
.sign-in-again::backdrop { background: var(--background) }
fieldset[name=code] { display: contents }
