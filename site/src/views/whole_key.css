p { margin: 0; line-height: 1.3 }
.outline { flex: none; border: 1px solid var(--rule); border-radius: .5rem; background: var(--page) }
