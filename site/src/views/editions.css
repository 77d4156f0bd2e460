form { display: flex; gap: 0.5rem; max-width: none; margin: 0; }
form input { flex: 1; min-width: 0; }
