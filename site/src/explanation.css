.finding {
  display: flex;
  flex-wrap: wrap;
  align-items: center;
  justify-content: center;
  gap: 1.25rem 3rem;
  padding: 1.5rem;
  border-inline-start: 5px solid var(--tone);
}
.finding > .stack { flex: 1 1 20rem }
.finding h2 { color: var(--tone); font-size: 1.75rem; line-height: 1.15 }
.finding p { max-width: 40rem; font-size: 1rem }
.groups { --gap: 2.5rem; margin-top: 1rem }
.group h3 { display: flex; align-items: center; gap: .4rem; font-size: 1.15rem }
.group > .row { gap: .6rem }
.group { --gap: .75rem }
