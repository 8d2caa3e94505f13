.new-table { max-width: 30rem; align-items: start }
.new-table > div { flex: 1 1 12rem }
.new-table input { width: 100% }

.tables { display: grid; grid-template-columns: repeat(auto-fill, minmax(min(15.5rem, 100%), 1fr)); gap: .75rem; padding: 0; list-style: none }
.tables > li { display: grid; gap: .2rem; align-content: start; margin: 0; padding: .85rem 1rem }
.tables header { display: flex; justify-content: space-between; align-items: center; gap: .5rem; min-height: 2rem }
.tables :is(h2, h3) { font-size: 1.15rem }
h2 { overflow-wrap: anywhere }
.unseated { border-style: dashed; background: none; box-shadow: none }
.tables :global(.sitter) { justify-content: space-between; height: auto; min-height: 2rem; margin-inline: -.5rem; padding: .2rem .5rem; font-weight: 400; text-align: start; white-space: normal; overflow-wrap: anywhere }
