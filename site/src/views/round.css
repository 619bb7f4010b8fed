ul { display: grid; grid-template-columns: repeat(auto-fit, minmax(min(100%, 22rem), 1fr)); gap: .5rem; margin: 0 0 .25rem; padding: 0; list-style: none }
li { display: flex; flex-wrap: wrap; align-content: start; align-items: center; gap: .2rem .5rem; margin: 0; padding: .3rem; border: 2px solid var(--straw); border-radius: 18px; background: var(--paper) }
li.on-show { border-color: var(--leaf) }

.lot { flex: 1 1 19rem; justify-content: space-between; min-width: 0; height: auto; min-height: 2.75rem; padding: .2rem .5rem; color: inherit; text-align: start; white-space: normal }
.name { min-width: 0; font: 700 1.05rem/1.15 var(--font-heading); overflow-wrap: anywhere }
.lot .hint { flex: none; font-size: .85rem; font-weight: 400 }
