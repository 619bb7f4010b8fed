form.panel { display: flex; flex-flow: row wrap; align-items: end; max-width: none }
label { flex: 1 1 7rem; margin: 0; font-size: .9rem }
input { width: 100%; min-height: 2.75rem; font-size: 1.15rem; font-weight: 700 }
form > button { align-self: end }
.problem { flex-basis: 100% }
.panel.sow { border-color: #8cc768; background: var(--leaf-pale); color: #225c2d }
