<style>
  body { font: 10pt sans-serif; max-width: 19cm; margin: auto; }
  section + section { break-before: page; }
  h1 { font-size: 16pt; }
  svg { width: 100%; max-height: 19cm; }
  table { border-collapse: collapse; width: 100%; margin: 1.5em 0; }
  caption { text-align: left; font-weight: bold; padding-bottom: 0.3em; }
  tr { break-inside: avoid; }
  th, td { border: 1px solid gray; padding: 0.3em 0.6em; text-align: left; }
  .warning { border-left: 4px solid black; padding-left: 0.6em; font-weight: bold; }
</style>
