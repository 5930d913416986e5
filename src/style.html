<style>
@page { size: A4; margin: 0 }
body { margin: 0; font-family: Helvetica, Arial, sans-serif }
svg { display: block; width: 210mm; background: white }
rect { shape-rendering: crispEdges }
line { stroke-linecap: square }
@media screen {
  body { background: #d8d8d8 }
  svg { max-width: 100%; margin: 8mm auto; box-shadow: 0 1mm 3mm #0004 }
}
@media print {
  /* A little under A4, so that rounding never spills a page onto a second sheet. */
  svg { height: 296mm }
  svg + svg { break-before: page }
}
</style>
