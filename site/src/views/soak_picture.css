.picture { position: relative; container-type: inline-size }

.speech { position: absolute; top: 9cqw; left: 52%; padding: 1.6cqw 3cqw; border: 2px solid var(--ink); border-radius: 5cqw; background: white; font: 700 3.6cqw/1.3 var(--font-heading); white-space: nowrap; translate: -50% }
.speech::after { content: ""; position: absolute; top: 100%; left: 44%; width: 3cqw; height: 3cqw; border: inherit; border-width: 0 2px 2px 0; background: white; translate: 0 -42%; rotate: 45deg }
