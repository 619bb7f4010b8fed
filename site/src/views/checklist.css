.checklist { display: grid; gap: .6rem; margin: 0; padding: 0; list-style: none }
li { margin: 0 }
label { display: grid; grid-template-columns: auto 1fr; gap: .15rem .9rem; width: auto; padding: .9rem 1.1rem; border: 2px solid var(--straw); border-radius: 18px; background: var(--paper); font-size: 1rem; font-weight: 400; cursor: pointer; transition: background .2s }
label:has(:checked) { border-color: #b5d99a; background: var(--leaf-pale) }
input { grid-area: 1 / 1 / 3 / 2; align-self: center; width: 1.6rem; height: 1.6rem; margin: 0 }
strong, span { grid-column: 2 }
strong { font: 700 1.1rem var(--font-heading) }
