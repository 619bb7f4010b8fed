#sowing-day { width: calc(100% - .7rem); max-width: 11rem; min-height: 2rem; padding-block: 0 }
