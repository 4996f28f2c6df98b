<style>
  text { font-family: "Noto Sans", "Noto Sans Georgian", "DejaVu Sans", sans-serif; font-size: 13px; fill: #33302b }
  .title { font-size: 28px; font-weight: bold }
  .facts { font-size: 16px }
  .advice { font-size: 16px; font-weight: bold; fill: #5b3a8c }
  .axis, .note { font-size: 12px; fill: #6b655a }
  .grid { stroke: #e2dccb }
  .tick { stroke: #6b655a }
  .ridge { fill: none; stroke: #33302b; stroke-width: 2; stroke-linejoin: round }
  .turnaround { stroke: #5b3a8c; stroke-width: 2.5; stroke-dasharray: 6 4 }
  .dot { stroke: #fff; stroke-width: 1.5 }
  .sign { fill: #fff }
  .icon { fill: none; stroke: #fff; stroke-width: 1.5; stroke-linecap: round; stroke-linejoin: round }
  .name { font-weight: bold }
  .height { font-size: 12px; font-weight: normal; fill: #6b655a }
  .times { font-size: 12px }
  .climb { fill: #57503f; stroke: #fdfaf1 }
  .descent { fill: #ddd5c0; stroke: #fdfaf1 }
  .level { fill: #f1ecdd; stroke: #fdfaf1 }
  .on-climb { font-size: 12px; fill: #fff }
  .on-descent, .on-level { font-size: 12px }
</style>
