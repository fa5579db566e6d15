<style>
text { font: 13px Helvetica, Arial, sans-serif; fill: #2e2b27; }
.paper { fill: #fbf8f1; }
.stripe { fill: #f4efe4; }
.rule { fill: none; stroke: #b9b1a1; }
.title { font: 26px Georgia, "Times New Roman", serif; }
.note, .subtitle { fill: #625c52; }
.heading { font-size: 12px; font-weight: bold; fill: #625c52; }
.style { font-size: 12px; font-weight: bold; text-anchor: middle; fill: currentColor; }
.year { font-weight: bold; }
.inferred { font-style: italic; fill: #625c52; }
.right { text-anchor: end; }
.spindle { fill: currentColor; fill-opacity: 0.2; }
.spine { stroke: currentColor; stroke-opacity: 0.25; }
.bar { fill: currentColor; }
.percent { font-size: 11px; }
.inside { text-anchor: middle; font-weight: bold; fill: #fff; }
.arrow { fill: none; stroke: #625c52; stroke-width: 1.4; stroke-linejoin: round; }
.end { font-size: 12px; font-style: italic; text-anchor: middle; fill: #625c52; }
.bracket { fill: none; stroke: #b3362b; stroke-width: 1.6; stroke-linejoin: round; }
.few { font-weight: bold; fill: #b3362b; }
.swaps { font-size: 11px; text-anchor: middle; fill: #b3362b; }
.ink0 { color: #3f4f63; }
.ink1 { color: #a1621c; }
.ink2 { color: #47754f; }
.ink3 { color: #76588c; }
.ink4 { color: #2d7482; }
.ink5 { color: #8e4a45; }
.ink6 { color: #6d6a2c; }
</style>
