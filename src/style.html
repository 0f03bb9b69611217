<style>
svg { color: #1f2937; font: 12px Helvetica, Arial, sans-serif; }
text, circle { fill: currentColor; }
polyline { fill: none; stroke: currentColor; stroke-linecap: round; stroke-linejoin: round; }
.accept { color: #0b7a75; }
.reject { color: #c2410c; }
.inconclusive { color: #7c5cb0; }
.work { color: #2557a7; }
.headline { font-size: 26px; font-weight: bold; }
.explanation { font-size: 15px; }
.title { font-size: 15px; font-weight: bold; }
.terms, .tick, .caption, .key { color: #596273; }
.terms, .caption { font-size: 13px; }
.across, .caption, .span { text-anchor: middle; }
.up { text-anchor: end; }
.grid { stroke-opacity: 0.09; }
.zone { fill: currentColor; fill-opacity: 0.1; }
.zone-name { font-size: 18px; font-weight: bold; letter-spacing: 2px; }
.zone-name.accept { text-anchor: end; }
.boundary { stroke-width: 1.75; }
.limit { stroke-width: 5; stroke-opacity: 0.4; }
.span { font-size: 11px; }
.steps { stroke-width: 3; }
.ahead { stroke-width: 2; stroke-dasharray: 1 5; }
.end, .mark { stroke: #fff; stroke-width: 2; }
.goal { fill: #fff; stroke: #0b7a75; stroke-width: 2.5; }
.curve { stroke-width: 2.5; }
.aside { stroke-width: 1.25; stroke-opacity: 0.8; }
.ceiling { stroke-dasharray: 5 5; stroke-opacity: 0.5; }
.note { font-weight: bold; paint-order: stroke; stroke: #fff; stroke-width: 4; stroke-linejoin: round; }
.warning { color: #92400e; font-size: 14px; }
</style>
