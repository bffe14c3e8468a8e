.counts { grid-template-columns: repeat(auto-fit, minmax(6.5rem, 1fr)); gap: 0.75rem 1rem; }
h3 { margin: 0 0 0.4rem; }
.long { max-height: 14rem; margin: 0; overflow-y: auto; overflow-wrap: anywhere; }
.new-companies, .ignored-columns { display: grid; grid-template-columns: repeat(auto-fill, minmax(11rem, 1fr)); column-gap: 1.5rem; }
.figure { white-space: normal; }
