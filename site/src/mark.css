span { display: flex; }
.tick { color: var(--good); }
.cross { color: var(--bad); }
.dash { color: var(--firelight); }
