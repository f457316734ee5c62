<style>
body { font: 15px/1.45 system-ui, sans-serif; color: #1c2127; max-width: 58em; margin: 2em auto; padding: 0 1em; }
h1 { margin-bottom: 0; }
h2 { margin-top: 2em; border-bottom: 2px solid; }
table { border-collapse: collapse; margin: 1.5em 0; break-inside: avoid; font-variant-numeric: tabular-nums; }
caption { text-align: left; font-weight: 600; white-space: nowrap; padding-bottom: .3em; }
th, td { padding: .15em .6em; text-align: right; border-bottom: 1px solid #d8dce0; }
thead th { border-bottom-color: #1c2127; }
th:first-child { text-align: left; min-width: 9em; white-space: pre-wrap; }
tbody th { font-weight: normal; }
td[colspan] { text-align: left; border-left: 1px solid #d8dce0; }
.verdict { font-size: 1.25em; }
.muted { color: #5f6871; }
.total { font-weight: 600; }
.typed { color: #075985; font-weight: 600; }
.tight { background: #fef3c7; }
.short { color: #b42318; font-weight: 600; }
td.short { background: #fee4e2; }
</style>
