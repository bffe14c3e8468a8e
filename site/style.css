@import "stet/look";

@palette { color: #14654f; gray: warm }

:root {
  --radius: 6px;
  --font-heading: "Iowan Old Style", "Palatino Linotype", Charter, Georgia, serif;
  --background: light-dark(#faf7f0, #171614);
  --tint: light-dark(#e2f0e8, #17332a);
  --eligible: light-dark(#1c8564, #45bd95);
  --filed: light-dark(#2f5fa8, #7ea9ee);
  --too-recent: light-dark(#d9931a, #e8ad45);
  --unsupported: light-dark(#c2452f, #ef7c66);
}

h1 { font-size: 2rem; }
h2 { font-family: var(--font-heading); font-size: 1.35rem; }

.flagged { display: inline-flex; align-items: center; gap: 0.5em; vertical-align: top; }
.account { display: block; max-width: 14rem; color: var(--muted-foreground); white-space: normal; overflow-wrap: anywhere; }
.custody, .repeat-warnings li { overflow-wrap: anywhere; }
.small-print { white-space: normal; }
main > header { margin-top: 0.5rem; }

.card { background: var(--card); }
.card-top { display: flex; flex-wrap: nowrap; margin: 0; justify-content: space-between; align-items: start; gap: 1rem; }
.columns > .card { align-content: start; }

dialog.entry { width: 34rem; }
#companies { flex-wrap: wrap; row-gap: 0; }
.entry-buttons { display: inline-flex; }
.locked { display: inline-flex; padding: 0.4rem; }
.fields { display: grid; grid-template-columns: repeat(auto-fit, minmax(12rem, 1fr)); gap: 1rem; align-items: start; }

@media print {
  :root { --background: white; color-scheme: light; }
  .screen-only, .shell > header { display: none; }
}
