.trail { display: grid; grid-template-columns: repeat(5, minmax(0, 1fr)); gap: .25rem; margin-bottom: 1rem; padding: .3rem; border: 0; border-radius: 20px; background: #f7eac4; box-shadow: none }
.trail :global([role=tab]) { display: flex; justify-content: center; gap: .5rem; height: auto; margin: 0; padding: .45rem .2rem; border: 0; border-radius: 16px; color: var(--ink); font: 700 1rem var(--font-heading) }
.trail :global([aria-selected=true]) { background: var(--sun); box-shadow: 0 2px 0 #dba514 }

.marker { display: grid; place-items: center; width: 1.7rem; height: 1.7rem; border-radius: 50%; background: var(--paper); font-size: .9rem }
.marker.done { background: var(--leaf); color: white }

@media (max-width: 600px) {
  .trail :global([role=tab]) { flex-direction: column; gap: .2rem; font-size: .85rem }
}
