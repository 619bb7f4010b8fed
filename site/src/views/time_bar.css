.time-bar { position: sticky; bottom: 0; z-index: 5; display: flex; flex-wrap: wrap; align-items: center; justify-content: space-between; gap: .35rem 1rem; padding: .5rem max(.75rem, (100% - 72rem) / 2); border-top: 2px solid var(--straw); background: var(--paper) }

.practice { border-color: #3f2d7a; background: var(--practice); color: white }
.practice button:focus-visible { outline-color: white }

.clock, .skips, .caption { display: flex; align-items: center; gap: .4rem }
.clock { justify-content: space-between; gap: 1rem; min-height: 2.4rem }
p { display: grid; line-height: 1.2 }
small { color: inherit; font-size: .8rem }
.caption { margin-right: .3rem; font-size: .9rem }
button { min-height: 2.3rem; font-size: .9rem; white-space: nowrap }
.back { border-color: transparent; background: var(--sun); font-weight: 600 }

@media (max-width: 880px) {
  .practice .caption { display: none }
}

@media (max-width: 720px) {
  /* On a phone it keeps out of the way of her thumb, until she's practicing. */
  .time-bar:not(.practice) { position: static }
  .skips { flex-wrap: wrap }
  .clock, .skips, .caption { flex: 1 0 100%; gap: .3rem }
  .skips button { flex: auto }
  button { padding-inline: .5rem; font-size: .85rem }
  strong { font-size: .9rem }
}
