.leaves { display: grid; grid-template-columns: repeat(3, minmax(0, 1fr)); gap: .6rem }
.leaf { display: grid; grid-template-rows: auto auto 2.2rem; place-items: center; gap: 0; max-width: none; overflow: hidden; padding-bottom: .35rem; border: 2px solid var(--binding); border-radius: 14px; background: white }
.binding, .sowing :global(label) { display: block; width: 100%; max-width: none; margin: 0; padding: .15rem; background: var(--binding); color: white; font-size: .85rem; font-weight: 700; line-height: 1.4; text-align: center }
.soaked { --binding: var(--water) }
.sprouted { --binding: var(--leaf) }
.sowing { --binding: var(--clay) }
strong { margin-block: .45rem .15rem; font: 700 1.25rem/1.2 var(--font-heading) }

.verdict { padding: .45rem .8rem; border-radius: 12px; background: var(--cream); font-weight: 600 }
.verdict.on_time { background: var(--leaf-pale); color: #225c2d }
.verdict.late { background: var(--clay-pale); color: #8f3210 }

@media (max-width: 520px) {
  .leaves { grid-template-columns: repeat(2, minmax(0, 1fr)) }
  .sowing { grid-column: span 2 }
}
