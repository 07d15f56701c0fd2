.groups { --gap: 2.5rem; margin-top: 1rem }
.groups.alone { margin-top: 2.5rem }
.group h3 { display: flex; align-items: center; gap: .4rem; font-size: 1.15rem }
.group > .row { gap: .6rem }
.group { --gap: .75rem }
.group h3 :global(svg) { flex: none }
@media (width < 44rem) {
  .group h3 { flex-basis: 100% }
}
