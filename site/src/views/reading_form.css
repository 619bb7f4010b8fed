form { display: flex; flex-flow: row wrap; align-items: end; gap: .6rem; max-width: none }
label { margin: 0; font-size: .9rem }
.temperature { width: 8.5rem }
.temperature input { min-width: 0; font-size: 1.15rem; font-weight: 700 }
.buttons { display: flex; flex-wrap: wrap; gap: .3rem }
.problem, .practice-note { flex-basis: 100%; overflow-wrap: anywhere }
.practice-note { padding: .45rem .8rem; border-radius: 12px; background: var(--practice); color: white; font-weight: 600 }

fieldset { display: flex; flex: 1 0 100%; flex-flow: row wrap; gap: .3rem; min-width: 0; margin: 0; padding: 0; border: 0 }
legend { margin-bottom: .25rem; padding: 0; font-size: .9rem }
fieldset label { display: flex; align-items: center; gap: .5rem; min-width: 0; min-height: 2.75rem; padding: .2rem .7rem; border: 1px solid #d9bf78; border-radius: 12px; background: var(--paper); font-size: 1rem; overflow-wrap: anywhere; cursor: pointer }
fieldset label:has(:checked) { border-color: var(--leaf); background: var(--leaf-pale) }
fieldset input { flex: none; width: 1.3rem; height: 1.3rem; margin: 0 }
