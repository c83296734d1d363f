.masthead { display: flex; flex-wrap: wrap; align-items: center; gap: 0.5rem; margin-bottom: 0.75rem }
h1 { flex: 1 0 auto; margin: 0 }
