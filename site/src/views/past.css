#past { --background: var(--paper); margin-top: 1.5rem; outline: none }
#past :global(td.wrap) { min-width: 0 }
h2 { display: flex; align-items: center; gap: .45rem; font-size: 1.2rem }
strong { overflow-wrap: anywhere }
.buttons { display: flex; justify-content: end; gap: .3rem }
