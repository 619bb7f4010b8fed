#log { --background: var(--paper) }
#log :global(td.wrap) { min-width: 0 }

@media (max-width: 520px) {
  #log :global(table) { font-size: .9rem }
  #log :global(:is(th, td)) { padding-inline: .25rem }
}
