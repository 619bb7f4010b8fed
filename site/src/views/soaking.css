.records { margin-top: 1.25rem; align-items: stretch }
