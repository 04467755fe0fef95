.map-bar {
  display: flex;
  flex-wrap: wrap;
  align-items: center;
  justify-content: space-between;
  gap: 0.25rem;
  min-height: 2.5rem;
  margin-top: 0.5rem;
}

small { flex: 1 1 14rem }

/* On a phone held sideways, the caption takes a line of its own before any button has to. */
@media (max-height: 30rem) and (min-width: 34rem) {
  .map-bar { margin-top: 0.25rem; row-gap: 0 }
  .map-bar:has(.segmented) small { flex-basis: 100% }
}
