.skills { --gap: 0.5rem }
h2 { font: 700 1.1rem var(--font-heading) }
ul { display: grid; gap: 0.4rem; margin: 0; padding: 0; list-style: none }
li { display: flex; align-items: center; gap: 0.75rem; margin: 0 }
li small { display: block }
.thumbnail { flex: none; width: 3.25rem }

.pips { display: flex; gap: 0.35rem; margin-left: auto }

/* A pip is a small raindrop. */
.pips span {
  width: 0.7rem;
  height: 0.7rem;
  border: 1.5px solid var(--primary-text);
  border-radius: 0 50% 50% 50%;
  rotate: 45deg;
  opacity: 0.45;
  transition: background 0.6s, opacity 0.6s;
}

.pips .earned { background: var(--primary-text); opacity: 1 }
