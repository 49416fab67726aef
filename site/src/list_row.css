li { flex-wrap: wrap }
li > .row { flex: 0 1 auto; align-self: center }
.what { display: grid; flex: 1 1 16rem; gap: 0.15rem }
.contact, .stakes, .record { font-size: 0.875rem }
.stakes, .done .what { color: var(--muted-foreground) }
.charge { color: var(--foreground); font-weight: 600 }
.urgent { color: var(--destructive); font-weight: 600 }
