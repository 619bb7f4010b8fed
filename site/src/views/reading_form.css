form { display: flex; flex-flow: row wrap; align-items: end; gap: .6rem; max-width: none }
label { margin: 0; font-size: .9rem }
.temperature { width: 8.5rem }
.temperature input { min-width: 0; font-size: 1.15rem; font-weight: 700 }
.buttons { display: flex; flex-wrap: wrap; gap: .3rem }
.problem, .practice-note { flex-basis: 100% }
.practice-note { padding: .45rem .8rem; border-radius: 12px; background: var(--practice); color: white; font-weight: 600 }
