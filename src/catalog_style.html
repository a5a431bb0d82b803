<style>
  body { font: 16px/1.5 system-ui, sans-serif; max-width: 62rem; margin: 2rem auto; padding: 0 1rem; }
  h3, td { overflow-wrap: anywhere; }
  h3 { margin: 2rem 0 0; }
  table { border-collapse: collapse; width: 100%; table-layout: fixed; }
  th, td { border-bottom: 1px solid #ccc; padding: 0.3rem 0.5rem; text-align: left; vertical-align: top; }
  .substitute { background: #fff3cd; color: #000; }
  .gap { background: #fbe0e0; color: #000; }
</style>
