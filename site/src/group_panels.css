.groups { --gap: 2.5rem; margin-top: 1rem }
.groups.alone { margin-top: 2.5rem }
.group h3 { display: flex; align-items: center; gap: .4rem; font-size: 1.15rem }
.group > .row { gap: .6rem }
.group { --gap: .75rem }
.group h3 :global(svg) { flex: none }

/* In a narrow panel the heading has a line to itself, so that the count and the score stay together. */
.alone:has(> :nth-child(3)) h3 { flex-basis: 100% }
@media (width < 44rem) {
  .group h3 { flex-basis: 100% }
}
