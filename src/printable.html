<style>
  body { font: 10pt Helvetica, Arial, sans-serif; color: #111; max-width: 7.5in; margin: auto }
  body > svg { position: absolute }
  /* A card is laid out as a table, so that its heading and key repeat on each of its sheets. So does
     its border, which could otherwise spill onto a blank one. */
  section { display: table; table-layout: fixed; width: 100%; box-decoration-break: clone }
  section { box-sizing: border-box; border: 1px dashed #888; padding: 0.15in 0.2in; margin: 0 0 0.2in }
  section, h1, tr, p { break-inside: avoid }
  h1 { display: table-header-group; font-size: 16pt; overflow-wrap: anywhere }
  small { float: right; font-size: 10pt; font-weight: normal; line-height: 18pt }
  section svg { display: block; width: 5.5in; max-width: 100%; margin: 6px auto }
  rect, path, polyline, circle { vector-effect: non-scaling-stroke }
  polyline, circle { stroke: #222 }
  polyline { fill: none }
  circle + text { font-weight: bold; fill: #111 }
  table { width: 100%; border-collapse: collapse; font-size: 9pt }
  thead { font-weight: bold }
  td { padding: 2px 8px 2px 0; vertical-align: top }
  td:nth-child(2), td:nth-child(3) { white-space: nowrap }
  .set td { border-top: 1px solid #ccc }
  p { display: table-footer-group; font-size: 8pt; color: #555 }
  p::before { content: ""; display: block; height: 6px }
</style>