.drafts { display: grid; grid-template-columns: repeat(auto-fill, minmax(min(13rem, 45%), 1fr)); gap: 1rem; }
.draft { display: grid; justify-items: start; align-content: start; gap: 0.25rem; color: inherit; text-decoration: none; transition: border-color 0.15s; }
.draft:hover { border-color: var(--primary); }
.amount { font: 600 1.7rem var(--font-heading); overflow-wrap: anywhere; }
.payments, .due { font-size: 0.8rem; }
.amount small { color: var(--muted-foreground); font: 0.8rem var(--font-sans); }
