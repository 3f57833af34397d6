.stage { border-top: 4px solid var(--primary) }
h2 { font-size: 1.15rem; scroll-margin-top: 12rem }
