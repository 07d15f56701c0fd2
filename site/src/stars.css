.stars { display: flex; margin-inline: -.25rem }
.stars button { width: auto; padding: .25rem; color: var(--muted-foreground) }
.stars button :global(svg) { width: 1.75rem; height: 1.75rem; stroke-width: 1.5 }
.stars button.lit { color: light-dark(#a66a08, #f2bd55) }
.stars button.lit :global(svg) { fill: #f2bd55 }
.star-picker p { min-height: 1.75rem }

.ratings { display: flex; flex-wrap: wrap; align-items: center; gap: 1rem 2rem }
.overall { display: grid; justify-items: center; gap: .25rem }
.overall :global(.score:not(.unrated)) { font-size: 2rem }
.spread { display: grid; flex: 2 1 11rem; gap: .15rem; margin: 0; padding: 0; font-size: .8rem }
.spread li {
  display: grid;
  grid-template-columns: 6.25rem 1fr 1.25rem;
  align-items: center;
  gap: .4rem;
  margin: 0;
}
.bar { height: .45rem; overflow: hidden; border-radius: 1rem; background: var(--muted) }
.bar span { display: block; height: 100%; background: #d9a032 }
.yours { flex: 1 1 13rem }
