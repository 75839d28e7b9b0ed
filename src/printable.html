<style>
  body { font: 10pt Helvetica, Arial, sans-serif; color: #111; max-width: 7.5in; margin: auto }
  section { break-inside: avoid; border: 1px dashed #888; padding: 0.15in 0.2in; margin: 0 0 0.2in }
  h1 { font-size: 16pt; margin: 0 }
  small { float: right; font-size: 10pt; font-weight: normal; line-height: 18pt }
  section svg { display: block; width: 5.5in; max-width: 100%; margin: 6px auto }
  rect, path, polyline, circle { vector-effect: non-scaling-stroke }
  polyline, circle { stroke: #222 }
  polyline { fill: none }
  circle + text { font-weight: bold; fill: #111 }
  table { width: 100%; border-collapse: collapse; font-size: 9pt }
  thead { font-weight: bold }
  td { padding: 2px 8px 2px 0; vertical-align: top }
  td:nth-child(2), td:nth-child(3) { white-space: nowrap }
  .set td { border-top: 1px solid #ccc }
  p { font-size: 8pt; color: #555; margin: 6px 0 0 }
</style>
