.section { display: flex; flex-direction: column; gap: .8rem; margin: 0; padding: 0 }
