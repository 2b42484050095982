.masthead {
  display: flex;
  flex-wrap: wrap;
  gap: 0.6rem 1.5rem;
  align-items: center;
  justify-content: space-between;
  padding: 0.8rem max(1.25rem, 50vw - 41rem) 0.4rem;
  color: white;
  background: var(--night);
}

h1 {
  margin: 0;
  color: inherit;
  font-size: 1.6rem;
  font-weight: 800;
}

p {
  margin: 0;
  color: #b9cbe0;
  font-size: 0.85rem;
}

nav, .leagues, .pager {
  display: flex;
  align-items: center;
}

nav { flex-wrap: wrap; gap: 0.5rem }

.leagues, .pager {
  min-height: 2.75rem;
  padding: 3px;
  border-radius: var(--radius);
  background: #ffffff17;
}

a, .no-link {
  display: grid;
  place-items: center;
  padding: 0.2rem 0.6rem;
  border-radius: 7px;
  color: inherit;
  font-size: 0.82rem;
  font-weight: 600;
  line-height: 1.25;
  text-align: center;
  text-decoration: none;
}

a:hover { background: #ffffff22 }
a[aria-current] { color: var(--night); background: white }
small { color: inherit; font-size: 0.68rem; font-weight: 400; opacity: 0.8 }

.pager { font-weight: 600; white-space: nowrap }
.pager a, .no-link { height: 2.35rem; font-size: 1rem }
.no-link { opacity: 0.3 }

@media (width < 48rem) {
  .masthead { padding-inline: 0.6rem }
  h1 { font-size: 1.4rem }
  nav { flex: 1 1 100%; flex-wrap: nowrap }
  .leagues { flex: 1 }
  .leagues a { flex: 1; height: 2.35rem; padding-inline: 0.2rem }
  .pager a, .no-link { padding-inline: 0.3rem }

  /* There's only room for each league's size. */
  .league-title { display: none }
  small { font-size: 0.75rem; font-weight: 600; white-space: nowrap; opacity: 1 }
}

@media (width < 24rem) {
  nav { flex-wrap: wrap }
}
