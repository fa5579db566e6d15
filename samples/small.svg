<svg xmlns='http://www.w3.org/2000/svg' width='1031' height='456' viewBox='0 0 1031 456'>
<title>Old Hill</title>
<style>
text { font: 13px Helvetica, Arial, sans-serif; fill: #2e2b27; }
.paper { fill: #fbf8f1; }
.stripe { fill: #f4efe4; }
.rule { fill: none; stroke: #b9b1a1; }
.title { font: 26px Georgia, "Times New Roman", serif; }
.note, .subtitle { fill: #625c52; }
.heading { font-size: 12px; font-weight: bold; fill: #625c52; }
.style { font-size: 12px; font-weight: bold; text-anchor: middle; fill: currentColor; }
.year { font-weight: bold; }
.inferred { font-style: italic; fill: #625c52; }
.right { text-anchor: end; }
.spindle { fill: currentColor; fill-opacity: 0.2; }
.spine { stroke: currentColor; stroke-opacity: 0.25; }
.bar { fill: currentColor; }
.percent { font-size: 11px; }
.inside { text-anchor: middle; font-weight: bold; fill: #fff; }
.arrow { fill: none; stroke: #625c52; stroke-width: 1.4; stroke-linejoin: round; }
.end { font-size: 12px; font-style: italic; text-anchor: middle; fill: #625c52; }
.bracket { fill: none; stroke: #b3362b; stroke-width: 1.6; stroke-linejoin: round; }
.few { font-weight: bold; fill: #b3362b; }
.swaps { font-size: 11px; text-anchor: middle; fill: #b3362b; }
.ink0 { color: #3f4f63; }
.ink1 { color: #a1621c; }
.ink2 { color: #47754f; }
.ink3 { color: #76588c; }
.ink4 { color: #2d7482; }
.ink5 { color: #8e4a45; }
.ink6 { color: #6d6a2c; }
</style>
<rect class='paper' width='100%' height='100%'/>
<text class='title' x='32' y='54'>Old Hill</text>
<text class='subtitle' x='32' y='78'>5 sections · 340 stones · 3 known dates</text>
<text class='heading' x='84' y='116'>Section</text>
<text class='heading' x='190.14' y='116'>Year</text>
<text class='heading right' x='907.13' y='116'>Stones</text>
<path class='rule' d='M74,126 H925.13 M74,286 H925.13'/>
<text class='end' x='48' y='146'>older</text>
<path class='arrow' d='M48,153 V261 m-4,-6 l4,6 l4,-6'/>
<text class='end' x='48' y='274'>newer</text>
<text class='section' x='84' y='146'>Knoll</text>
<text class='year' x='190.14' y='146'>1722</text>
<text class='stones right' x='907.13' y='146'>74</text>
<rect class='stripe' x='74' y='158' width='851.13' height='31.50'/>
<text class='section' x='84' y='178'>Well Path</text>
<text class='stones right' x='907.13' y='178'>50</text>
<text class='section' x='84' y='210'>Chapel Yard</text>
<text class='year' x='190.14' y='210'>1768</text>
<text class='stones right' x='907.13' y='210'>81</text>
<rect class='stripe' x='74' y='222' width='851.13' height='31.50'/>
<text class='section' x='84' y='242'>Elm Row</text>
<text class='stones right' x='907.13' y='242'>75</text>
<text class='section' x='84' y='274'>Brook Side</text>
<text class='year' x='190.14' y='274'>1830-1845</text>
<text class='stones right' x='907.13' y='274'>60</text>
<text class='heading' x='276' y='116'>Estimate</text>
<text class='inferred' x='276' y='178'>1722-1845</text>
<text class='inferred' x='276' y='242'>1768-1845</text>
<g class='ink0'>
<text class='style' x='452.93' y='116'>Skull</text>
<path class='spine' d='M452.93,126 V286'/>
<path class='spindle' d='M534.49,133 V151 C534.49,158 497.13,158 497.13,165 V183 C497.13,190 494.91,190 494.91,197 V215 C494.91,222 463.13,222 463.13,229 V247 C463.13,254 452.93,254 452.93,261 V279 C452.93,279 452.93,279 452.93,279 V261 C452.93,254 442.73,254 442.73,247 V229 C442.73,222 410.96,222 410.96,215 V197 C410.96,190 408.73,190 408.73,183 V165 C408.73,158 371.38,158 371.38,151 V133 Z'/>
<rect class='bar' x='371.38' y='133' width='163.11' height='18'/>
<text class='percent inside' x='452.93' y='146'>96%</text>
<rect class='bar' x='408.73' y='165' width='88.40' height='18'/>
<text class='percent inside' x='452.93' y='178'>52%</text>
<rect class='bar' x='410.96' y='197' width='83.95' height='18'/>
<text class='percent inside' x='452.93' y='210'>49%</text>
<rect class='bar' x='442.73' y='229' width='20.40' height='18'/>
<text class='percent' x='468.13' y='242'>12%</text>
</g>
<g class='ink1'>
<text class='style' x='606.89' y='116'>Cherub</text>
<path class='spine' d='M606.89,126 V286'/>
<path class='spindle' d='M610.33,133 V151 C610.33,158 647.69,158 647.69,165 V183 C647.69,190 649.91,190 649.91,197 V215 C649.91,222 661.29,222 661.29,229 V247 C661.29,254 615.39,254 615.39,261 V279 C615.39,279 598.39,279 598.39,279 V261 C598.39,254 552.49,254 552.49,247 V229 C552.49,222 563.86,222 563.86,215 V197 C563.86,190 566.09,190 566.09,183 V165 C566.09,158 603.44,158 603.44,151 V133 Z'/>
<rect class='bar' x='603.44' y='133' width='6.89' height='18'/>
<text class='percent' x='615.33' y='146'>4%</text>
<rect class='bar' x='566.09' y='165' width='81.60' height='18'/>
<text class='percent inside' x='606.89' y='178'>48%</text>
<rect class='bar' x='563.86' y='197' width='86.05' height='18'/>
<text class='percent inside' x='606.89' y='210'>51%</text>
<rect class='bar' x='552.49' y='229' width='108.80' height='18'/>
<text class='percent inside' x='606.89' y='242'>64%</text>
<rect class='bar' x='598.39' y='261' width='17' height='18'/>
<text class='percent' x='620.39' y='274'>10%</text>
</g>
<g class='ink2'>
<text class='style' x='755.79' y='116'>Urn</text>
<path class='spine' d='M755.79,126 V286'/>
<path class='spindle' d='M755.79,133 V151 C755.79,158 755.79,158 755.79,165 V183 C755.79,190 755.79,190 755.79,197 V215 C755.79,222 776.19,222 776.19,229 V247 C776.19,254 832.29,254 832.29,261 V279 C832.29,279 679.29,279 679.29,279 V261 C679.29,254 735.39,254 735.39,247 V229 C735.39,222 755.79,222 755.79,215 V197 C755.79,190 755.79,190 755.79,183 V165 C755.79,158 755.79,158 755.79,151 V133 Z'/>
<rect class='bar' x='735.39' y='229' width='40.80' height='18'/>
<text class='percent inside' x='755.79' y='242'>24%</text>
<rect class='bar' x='679.29' y='261' width='153' height='18'/>
<text class='percent inside' x='755.79' y='274'>90%</text>
</g>
<text class='heading' x='933.13' y='116'>Unsettled</text>
<path class='bracket' d='M938.53,165 H948.53 V181 M938.53,215 H948.53 V199'/>
<text class='swaps' x='948.53' y='194'>34%</text>
<text class='note' x='32' y='322'>The known dates put the older sections at the top. Rows show order, and not equal steps of time.</text>
<text class='note' x='32' y='345'>Each bar is a style&#39;s share of a section&#39;s stones. Where a bar falls short of its pale spindle, the style dips instead of</text>
<text class='note' x='32' y='363'>simply rising and fading.</text>
<text class='note' x='32' y='386'>Sections that traded places in over 5% of 200 resamples (seed 1) share a bracket. Its figure is how often its two ends did.</text>
<text class='note' x='32' y='409'>An estimate, in italics, is not a known date. It follows from the section&#39;s own date, if it has one, and those of the</text>
<text class='note' x='32' y='427'>sections above and below it that share no bracket with it.</text>
</svg>
