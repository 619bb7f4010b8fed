/* It stays in view, so that she can always see which tub she's entering for. */
.name-bar { position: sticky; top: 0; z-index: 4; display: flex; align-items: center; gap: .25rem; min-height: 3rem; padding-left: .4rem; background: var(--cream) }
#batch-name { min-width: 0; font: 700 1.3rem/1.15 var(--font-heading); overflow-wrap: anywhere; outline: none }
.name-bar button { flex: none; width: 2.75rem; height: 2.75rem }
.name-bar .delete { margin-left: auto }
.alert { margin-bottom: 1rem; overflow-wrap: anywhere }
