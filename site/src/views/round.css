ul { display: grid; grid-template-columns: repeat(auto-fit, minmax(min(100%, 22rem), 1fr)); gap: .5rem; margin: 0 0 .25rem; padding: 0; list-style: none }
li { display: flex; flex-wrap: wrap; align-content: start; align-items: center; gap: .2rem .5rem; margin: 0; padding: .3rem; border: 2px solid var(--straw); border-radius: 18px; background: var(--paper) }
li.on-show { border-color: var(--leaf) }

.lot { flex: 1 1 19rem; justify-content: space-between; min-width: 0; height: auto; min-height: 2.75rem; padding: .2rem .5rem; color: inherit; text-align: start; white-space: normal }
.name { min-width: 0; font: 700 1.05rem/1.15 var(--font-heading); overflow-wrap: anywhere }
.lot .hint { flex: none; font-size: .85rem; font-weight: 400 }

/* A line keeps its height as its jobs come and go, so the controls below don't move under her finger. */
.jobs { display: flex; flex: 3 1 19rem; flex-wrap: wrap; gap: .3rem; min-height: 3.4rem }
.jobs > p { align-self: center; padding-inline: .5rem }
.job { flex: 1 1 0; flex-direction: column; gap: 0; min-width: min-content; height: auto; padding: .15rem .35rem; border: 1px solid var(--straw); background: var(--cream); color: inherit; line-height: 1.15; white-space: normal }
.job.due { border-color: #dba514; background: var(--sun) }
.job:hover { border-color: var(--ink) }
.job strong { font-size: .9rem; white-space: nowrap }
.job small { color: inherit; font-size: .8rem }
.job span { white-space: nowrap }
