.finding {
  display: flex;
  flex-wrap: wrap;
  align-items: center;
  justify-content: center;
  gap: 1.25rem 3rem;
  padding: 1.5rem;
  border-inline-start: 5px solid var(--tone);
}
.finding > .stack { flex: 1 1 20rem }
.finding h2 { color: var(--tone); font-size: 1.75rem; line-height: 1.15 }
.finding p { max-width: 40rem; font-size: 1rem }
.culprits a { font-weight: 700 }
