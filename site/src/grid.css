a, .with-picture :global(a) { color: var(--foreground); font-weight: 600; text-decoration: none }
a:hover, .with-picture :global(a):hover { text-decoration: underline }
th a, .with-picture { white-space: normal }
th { width: 9rem; min-width: 5.5rem; padding-bottom: .5rem; vertical-align: bottom }

/* The last column takes any spare room, so that a row's scores are close to its name. */
th:last-child { width: auto }
:global(.score-grid thead th:first-child) { width: 0 }
.with-picture { width: max-content; max-width: min(20rem, 36vw); padding-inline-end: .5rem; overflow-wrap: anywhere }
th small { display: block; font-size: .72rem; font-weight: 400 }

.chips {
  display: flex;
  flex-wrap: wrap;
  gap: .3rem;
  min-width: 4rem;
  max-width: 10rem;
  padding-block: .2rem;
}
.chips a { display: flex; transition: opacity .15s }
.chips a:hover { text-decoration: none }
.chips a.faded { opacity: .2 }
.chips :global(.score), .waiting { width: 2.6rem; padding: .35rem 0; text-align: center }
.chips :global(.score.poor) { background: var(--poor); color: var(--card) }
.waiting {
  border-radius: .4em;
  outline: 1px dashed var(--input);
  outline-offset: -1px;
  color: var(--muted-foreground);
}
