progress { --bar: #3fa9d9; height: .5rem; background: var(--water-pale) }
