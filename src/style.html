<style>
  text { font: 12px "DejaVu Sans Mono", Menlo, Consolas, monospace; fill: #232a35 }
  .paper { fill: #fdfcf9 }
  .title { font-size: 20px; font-weight: bold }
  .quiet { fill: #687180 }
  .alarm { fill: #b81d4a; font-weight: bold }
  .number { fill: #fff; font-size: 11px; font-weight: bold }
  .name { paint-order: stroke; stroke: #fdfcf9; stroke-width: 4px; stroke-linejoin: round }
  .lane { fill: #232a35; fill-opacity: 0.035 }
  .rail { stroke: #c9cdd4; stroke-width: 2px }
  .stem { stroke: #a9b0bb }
  .left { fill: #2478c8 }
  .right { fill: #e07412 }
  .shared { fill: #6f7a8a }
  .write { fill: #161b24; stroke: #fdfcf9; stroke-width: 1.5px }
  .read { fill: #fff; stroke: #161b24; stroke-width: 2px }
  .count { fill: #c9cdd4 }
  .peak { fill: #d62b5c }
  .crowded { fill: #d62b5c; fill-opacity: 0.1; stroke: #d62b5c; stroke-dasharray: 4 3 }
</style>
