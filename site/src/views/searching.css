.searching { display: flex; align-items: end; gap: .5rem }
button { flex: none; pointer-events: auto }

.report {
  display: grid;
  align-items: center;
  min-height: 2.5rem;
  margin: 0;
  line-height: 1.2;
  color: var(--gold);
  animation: appear .35s;
}
