.checklist { display: grid; gap: .6rem; margin: 0; padding: 0; list-style: none }
li { margin: 0 }
label { padding: .9rem 1.1rem; border: 2px solid var(--straw); border-radius: 18px; background: var(--paper); transition: background .2s }
label:has(:checked) { border-color: #b5d99a; background: var(--leaf-pale) }
