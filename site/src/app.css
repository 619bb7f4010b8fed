.page { display: flex; flex-direction: column; min-height: 100dvh; background: var(--cream); color: var(--ink) }
header, main { width: min(100% - 1.5rem, 72rem); margin-inline: auto }
header { display: flex; align-items: center; gap: .5rem; padding-block: .75rem }
h1 { flex: 1; margin-left: .2rem; font-size: clamp(1.05rem, 3.6vw, 1.5rem); line-height: 1.15 }
main { flex: 1; padding-bottom: 2rem; outline: none }
.alert { margin-bottom: 1rem; overflow-wrap: anywhere }

/* A dialog outlasts a batch that another tab has sown or deleted, so that it can say why it's refused. */
.departed { visibility: hidden; height: 0; overflow: hidden }
.departed :global(dialog) { visibility: visible }
