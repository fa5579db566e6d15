<svg xmlns='http://www.w3.org/2000/svg' width='1314' height='708' viewBox='0 0 1314 708'>
<title>Old Hill Burying Ground</title>
<style>
text { font: 13px Helvetica, Arial, sans-serif; fill: #2e2b27; }
.paper { fill: #fbf8f1; }
.stripe { fill: #f4efe4; }
.rule { fill: none; stroke: #b9b1a1; }
.title { font: 26px Georgia, "Times New Roman", serif; }
.note, .subtitle { fill: #625c52; }
.heading { font-size: 12px; font-weight: bold; fill: #625c52; }
.style { font-size: 12px; font-weight: bold; text-anchor: middle; fill: currentColor; }
.year { font-weight: bold; }
.right { text-anchor: end; }
.spindle { fill: currentColor; fill-opacity: 0.2; }
.spine { stroke: currentColor; stroke-opacity: 0.25; }
.bar { fill: currentColor; }
.percent { font-size: 11px; }
.inside { text-anchor: middle; font-weight: bold; fill: #fff; }
.arrow { fill: none; stroke: #625c52; stroke-width: 1.4; stroke-linejoin: round; }
.end { font-size: 12px; font-style: italic; text-anchor: middle; fill: #625c52; }
.bracket { fill: none; stroke: #b3362b; stroke-width: 1.6; stroke-linejoin: round; }
.few { font-weight: bold; fill: #b3362b; }
.swaps { font-size: 11px; text-anchor: middle; fill: #b3362b; }
.ink0 { color: #3f4f63; }
.ink1 { color: #a1621c; }
.ink2 { color: #47754f; }
.ink3 { color: #76588c; }
.ink4 { color: #2d7482; }
.ink5 { color: #8e4a45; }
.ink6 { color: #6d6a2c; }
</style>
<rect class='paper' width='100%' height='100%'/>
<text class='title' x='32' y='54'>Old Hill Burying Ground</text>
<text class='subtitle' x='32' y='78'>14 sections · 1,001 stones · 4 known dates</text>
<text class='heading' x='84' y='116'>Section</text>
<text class='heading' x='235.38' y='116'>Year</text>
<text class='heading right' x='1190.34' y='116'>Stones</text>
<path class='rule' d='M74,126 H1208.34 M74,574 H1208.34'/>
<text class='end' x='48' y='146'>older</text>
<path class='arrow' d='M48,153 V549 m-4,-6 l4,6 l4,-6'/>
<text class='end' x='48' y='562'>newer</text>
<text class='section' x='84' y='146'>Founders&#39; Knoll</text>
<text class='year' x='235.38' y='146'>1722</text>
<text class='stones right' x='1190.34' y='146'>74</text>
<rect class='stripe' x='74' y='158' width='1134.34' height='31.50'/>
<text class='section' x='84' y='178'>North Gate</text>
<text class='stones right' x='1190.34' y='178'>66</text>
<text class='section' x='84' y='210'>Well Path</text>
<text class='stones right' x='1190.34' y='210'>50</text>
<rect class='stripe' x='74' y='222' width='1134.34' height='31.50'/>
<text class='section' x='84' y='242'>Chapel Yard</text>
<text class='year' x='235.38' y='242'>1768</text>
<text class='stones right' x='1190.34' y='242'>85</text>
<text class='section' x='84' y='274'>Strangers&#39; Corner</text>
<text class='stones right' x='1190.34' y='274'>12</text>
<text class='few' x='1192.34' y='274'>*</text>
<rect class='stripe' x='74' y='286' width='1134.34' height='31.50'/>
<text class='section' x='84' y='306'>Elm Row</text>
<text class='stones right' x='1190.34' y='306'>87</text>
<text class='section' x='84' y='338'>East Wall</text>
<text class='stones right' x='1190.34' y='338'>75</text>
<rect class='stripe' x='74' y='350' width='1134.34' height='31.50'/>
<text class='section' x='84' y='370'>Old Orchard</text>
<text class='stones right' x='1190.34' y='370'>91</text>
<text class='section' x='84' y='402'>Parsonage Lot</text>
<text class='stones right' x='1190.34' y='402'>38</text>
<rect class='stripe' x='74' y='414' width='1134.34' height='31.50'/>
<text class='section' x='84' y='434'>Pine Walk</text>
<text class='year' x='235.38' y='434'>1838</text>
<text class='stones right' x='1190.34' y='434'>97</text>
<text class='section' x='84' y='466'>Brook Side</text>
<text class='stones right' x='1190.34' y='466'>75</text>
<rect class='stripe' x='74' y='478' width='1134.34' height='31.50'/>
<text class='section' x='84' y='498'>Lower Meadow</text>
<text class='stones right' x='1190.34' y='498'>71</text>
<text class='section' x='84' y='530'>Hearse House</text>
<text class='stones right' x='1190.34' y='530'>66</text>
<rect class='stripe' x='74' y='542' width='1134.34' height='31.50'/>
<text class='section' x='84' y='562'>New Ground</text>
<text class='year' x='235.38' y='562'>1895</text>
<text class='stones right' x='1190.34' y='562'>114</text>
<g class='ink0'>
<text class='style' x='374.09' y='116'>Death&#39;s head</text>
<path class='spine' d='M374.09,126 V574'/>
<path class='spindle' d='M455.65,133 V151 C455.65,158 441.06,158 441.06,165 V183 C441.06,190 436.99,190 436.99,197 V215 C436.99,222 413.09,222 413.09,229 V247 C413.09,254 395.34,254 395.34,261 V279 C395.34,286 390.70,286 390.70,293 V311 C390.70,318 378.63,318 378.63,325 V343 C378.63,350 374.09,350 374.09,357 V375 C374.09,382 374.09,382 374.09,389 V407 C374.09,414 374.09,414 374.09,421 V439 C374.09,446 374.09,446 374.09,453 V471 C374.09,478 374.09,478 374.09,485 V503 C374.09,510 374.09,510 374.09,517 V535 C374.09,542 374.09,542 374.09,549 V567 C374.09,567 374.09,567 374.09,567 V549 C374.09,542 374.09,542 374.09,535 V517 C374.09,510 374.09,510 374.09,503 V485 C374.09,478 374.09,478 374.09,471 V453 C374.09,446 374.09,446 374.09,439 V421 C374.09,414 374.09,414 374.09,407 V389 C374.09,382 374.09,382 374.09,375 V357 C374.09,350 369.56,350 369.56,343 V325 C369.56,318 357.48,318 357.48,311 V293 C357.48,286 352.84,286 352.84,279 V261 C352.84,254 335.09,254 335.09,247 V229 C335.09,222 311.19,222 311.19,215 V197 C311.19,190 307.12,190 307.12,183 V165 C307.12,158 292.54,158 292.54,151 V133 Z'/>
<rect class='bar' x='292.54' y='133' width='163.11' height='18'/>
<text class='percent inside' x='374.09' y='146'>96%</text>
<rect class='bar' x='307.12' y='165' width='133.94' height='18'/>
<text class='percent inside' x='374.09' y='178'>79%</text>
<rect class='bar' x='311.19' y='197' width='125.80' height='18'/>
<text class='percent inside' x='374.09' y='210'>74%</text>
<rect class='bar' x='335.09' y='229' width='78' height='18'/>
<text class='percent inside' x='374.09' y='242'>46%</text>
<rect class='bar' x='352.84' y='261' width='42.50' height='18'/>
<text class='percent inside' x='374.09' y='274'>25%</text>
<rect class='bar' x='357.48' y='293' width='33.22' height='18'/>
<text class='percent inside' x='374.09' y='306'>20%</text>
<rect class='bar' x='369.56' y='325' width='9.07' height='18'/>
<text class='percent' x='383.63' y='338'>5%</text>
</g>
<g class='ink1'>
<text class='style' x='533.25' y='116'>Cherub</text>
<path class='spine' d='M533.25,126 V574'/>
<path class='spindle' d='M536.69,133 V151 C536.69,158 551.28,158 551.28,165 V183 C551.28,190 555.35,190 555.35,197 V215 C555.35,222 577.25,222 577.25,229 V247 C577.25,254 589.91,254 589.91,261 V279 C589.91,286 592.84,286 592.84,293 V311 C592.84,318 576.31,318 576.31,325 V343 C576.31,350 542.19,350 542.19,357 V375 C542.19,382 542.19,382 542.19,389 V407 C542.19,414 533.25,414 533.25,421 V439 C533.25,446 533.25,446 533.25,453 V471 C533.25,478 533.25,478 533.25,485 V503 C533.25,510 533.25,510 533.25,517 V535 C533.25,542 533.25,542 533.25,549 V567 C533.25,567 533.25,567 533.25,567 V549 C533.25,542 533.25,542 533.25,535 V517 C533.25,510 533.25,510 533.25,503 V485 C533.25,478 533.25,478 533.25,471 V453 C533.25,446 533.25,446 533.25,439 V421 C533.25,414 524.30,414 524.30,407 V389 C524.30,382 524.30,382 524.30,375 V357 C524.30,350 490.18,350 490.18,343 V325 C490.18,318 473.65,318 473.65,311 V293 C473.65,286 476.58,286 476.58,279 V261 C476.58,254 489.25,254 489.25,247 V229 C489.25,222 511.15,222 511.15,215 V197 C511.15,190 515.22,190 515.22,183 V165 C515.22,158 529.80,158 529.80,151 V133 Z'/>
<rect class='bar' x='529.80' y='133' width='6.89' height='18'/>
<text class='percent' x='541.69' y='146'>4%</text>
<rect class='bar' x='515.22' y='165' width='36.06' height='18'/>
<text class='percent inside' x='533.25' y='178'>21%</text>
<rect class='bar' x='511.15' y='197' width='44.20' height='18'/>
<text class='percent inside' x='533.25' y='210'>26%</text>
<rect class='bar' x='489.25' y='229' width='88' height='18'/>
<text class='percent inside' x='533.25' y='242'>52%</text>
<rect class='bar' x='476.58' y='261' width='113.33' height='18'/>
<text class='percent inside' x='533.25' y='274'>67%</text>
<rect class='bar' x='473.65' y='293' width='119.20' height='18'/>
<text class='percent inside' x='533.25' y='306'>70%</text>
<rect class='bar' x='490.18' y='325' width='86.13' height='18'/>
<text class='percent inside' x='533.25' y='338'>51%</text>
<rect class='bar' x='524.84' y='357' width='16.81' height='18'/>
<text class='percent' x='546.65' y='370'>10%</text>
<rect class='bar' x='524.30' y='389' width='17.89' height='18'/>
<text class='percent' x='547.19' y='402'>11%</text>
</g>
<g class='ink2'>
<text class='style' x='674.36' y='116'>Urn and willow</text>
<path class='spine' d='M674.36,126 V574'/>
<path class='spindle' d='M674.36,133 V151 C674.36,158 674.36,158 674.36,165 V183 C674.36,190 674.36,190 674.36,197 V215 C674.36,222 676.36,222 676.36,229 V247 C676.36,254 681.44,254 681.44,261 V279 C681.44,286 683.15,286 683.15,293 V311 C683.15,318 709.49,318 709.49,325 V343 C709.49,350 737.88,350 737.88,357 V375 C737.88,382 734.75,382 734.75,389 V407 C734.75,414 703.28,414 703.28,421 V439 C703.28,446 684.56,446 684.56,453 V471 C684.56,478 680.35,478 680.35,485 V503 C680.35,510 674.36,510 674.36,517 V535 C674.36,542 674.36,542 674.36,549 V567 C674.36,567 674.36,567 674.36,567 V549 C674.36,542 674.36,542 674.36,535 V517 C674.36,510 668.37,510 668.37,503 V485 C668.37,478 664.16,478 664.16,471 V453 C664.16,446 645.44,446 645.44,439 V421 C645.44,414 613.97,414 613.97,407 V389 C613.97,382 610.84,382 610.84,375 V357 C610.84,350 639.23,350 639.23,343 V325 C639.23,318 665.57,318 665.57,311 V293 C665.57,286 667.28,286 667.28,279 V261 C667.28,254 672.36,254 672.36,247 V229 C672.36,222 674.36,222 674.36,215 V197 C674.36,190 674.36,190 674.36,183 V165 C674.36,158 674.36,158 674.36,151 V133 Z'/>
<rect class='bar' x='672.36' y='229' width='4' height='18'/>
<text class='percent' x='681.36' y='242'>2%</text>
<rect class='bar' x='667.28' y='261' width='14.17' height='18'/>
<text class='percent' x='686.44' y='274'>8%</text>
<rect class='bar' x='665.57' y='293' width='17.59' height='18'/>
<text class='percent' x='688.15' y='306'>10%</text>
<rect class='bar' x='639.23' y='325' width='70.27' height='18'/>
<text class='percent inside' x='674.36' y='338'>41%</text>
<rect class='bar' x='610.84' y='357' width='127.03' height='18'/>
<text class='percent inside' x='674.36' y='370'>75%</text>
<rect class='bar' x='613.97' y='389' width='120.79' height='18'/>
<text class='percent inside' x='674.36' y='402'>71%</text>
<rect class='bar' x='645.44' y='421' width='57.84' height='18'/>
<text class='percent inside' x='674.36' y='434'>34%</text>
<rect class='bar' x='664.16' y='453' width='20.40' height='18'/>
<text class='percent' x='689.56' y='466'>12%</text>
<rect class='bar' x='668.37' y='485' width='11.97' height='18'/>
<text class='percent' x='685.35' y='498'>7%</text>
</g>
<g class='ink3'>
<text class='style' x='804.07' y='116'>Marble tablet</text>
<path class='spine' d='M804.07,126 V574'/>
<path class='spindle' d='M804.07,133 V151 C804.07,158 804.07,158 804.07,165 V183 C804.07,190 804.07,190 804.07,197 V215 C804.07,222 804.07,222 804.07,229 V247 C804.07,254 804.07,254 804.07,261 V279 C804.07,286 804.07,286 804.07,293 V311 C804.07,318 806.34,318 806.34,325 V343 C806.34,350 816.21,350 816.21,357 V375 C816.21,382 819.73,382 819.73,389 V407 C819.73,414 852.27,414 852.27,421 V439 C852.27,446 850.54,446 850.54,453 V471 C850.54,478 847.17,478 847.17,485 V503 C847.17,510 825.97,510 825.97,517 V535 C825.97,542 810.78,542 810.78,549 V567 C810.78,567 797.36,567 797.36,567 V549 C797.36,542 782.18,542 782.18,535 V517 C782.18,510 760.97,510 760.97,503 V485 C760.97,478 757.61,478 757.61,471 V453 C757.61,446 755.88,446 755.88,439 V421 C755.88,414 788.41,414 788.41,407 V389 C788.41,382 791.93,382 791.93,375 V357 C791.93,350 801.81,350 801.81,343 V325 C801.81,318 804.07,318 804.07,311 V293 C804.07,286 804.07,286 804.07,279 V261 C804.07,254 804.07,254 804.07,247 V229 C804.07,222 804.07,222 804.07,215 V197 C804.07,190 804.07,190 804.07,183 V165 C804.07,158 804.07,158 804.07,151 V133 Z'/>
<rect class='bar' x='801.81' y='325' width='4.53' height='18'/>
<text class='percent' x='811.34' y='338'>3%</text>
<rect class='bar' x='791.93' y='357' width='24.29' height='18'/>
<text class='percent' x='821.21' y='370'>14%</text>
<rect class='bar' x='788.41' y='389' width='31.32' height='18'/>
<text class='percent' x='824.73' y='402'>18%</text>
<rect class='bar' x='755.88' y='421' width='96.39' height='18'/>
<text class='percent inside' x='804.07' y='434'>57%</text>
<rect class='bar' x='757.61' y='453' width='92.93' height='18'/>
<text class='percent inside' x='804.07' y='466'>55%</text>
<rect class='bar' x='760.97' y='485' width='86.20' height='18'/>
<text class='percent inside' x='804.07' y='498'>51%</text>
<rect class='bar' x='782.18' y='517' width='43.79' height='18'/>
<text class='percent inside' x='804.07' y='530'>26%</text>
<rect class='bar' x='797.36' y='549' width='13.42' height='18'/>
<text class='percent' x='815.78' y='562'>8%</text>
</g>
<g class='ink4'>
<text class='style' x='918.27' y='116'>Obelisk</text>
<path class='spine' d='M918.27,126 V574'/>
<path class='spindle' d='M918.27,133 V151 C918.27,158 918.27,158 918.27,165 V183 C918.27,190 918.27,190 918.27,197 V215 C918.27,222 918.27,222 918.27,229 V247 C918.27,254 918.27,254 918.27,261 V279 C918.27,286 918.27,286 918.27,293 V311 C918.27,318 918.27,318 918.27,325 V343 C918.27,350 919.20,350 919.20,357 V375 C919.20,382 919.20,382 919.20,389 V407 C919.20,414 926.15,414 926.15,421 V439 C926.15,446 943.20,446 943.20,453 V471 C943.20,478 948.20,478 948.20,485 V503 C948.20,510 950.46,510 950.46,517 V535 C950.46,542 930.94,542 930.94,549 V567 C930.94,567 905.59,567 905.59,567 V549 C905.59,542 886.07,542 886.07,535 V517 C886.07,510 888.34,510 888.34,503 V485 C888.34,478 893.33,478 893.33,471 V453 C893.33,446 910.38,446 910.38,439 V421 C910.38,414 917.33,414 917.33,407 V389 C917.33,382 917.33,382 917.33,375 V357 C917.33,350 918.27,350 918.27,343 V325 C918.27,318 918.27,318 918.27,311 V293 C918.27,286 918.27,286 918.27,279 V261 C918.27,254 918.27,254 918.27,247 V229 C918.27,222 918.27,222 918.27,215 V197 C918.27,190 918.27,190 918.27,183 V165 C918.27,158 918.27,158 918.27,151 V133 Z'/>
<rect class='bar' x='917.33' y='357' width='1.87' height='18'/>
<text class='percent' x='924.20' y='370'>1%</text>
<rect class='bar' x='910.38' y='421' width='15.77' height='18'/>
<text class='percent' x='931.15' y='434'>9%</text>
<rect class='bar' x='893.33' y='453' width='49.87' height='18'/>
<text class='percent inside' x='918.27' y='466'>29%</text>
<rect class='bar' x='888.34' y='485' width='59.86' height='18'/>
<text class='percent inside' x='918.27' y='498'>35%</text>
<rect class='bar' x='886.07' y='517' width='64.39' height='18'/>
<text class='percent inside' x='918.27' y='530'>38%</text>
<rect class='bar' x='905.59' y='549' width='25.35' height='18'/>
<text class='percent' x='935.94' y='562'>15%</text>
</g>
<g class='ink5'>
<text class='style' x='1049.88' y='116'>Granite block</text>
<path class='spine' d='M1049.88,126 V574'/>
<path class='spindle' d='M1049.88,133 V151 C1049.88,158 1049.88,158 1049.88,165 V183 C1049.88,190 1049.88,190 1049.88,197 V215 C1049.88,222 1049.88,222 1049.88,229 V247 C1049.88,254 1049.88,254 1049.88,261 V279 C1049.88,286 1049.88,286 1049.88,293 V311 C1049.88,318 1049.88,318 1049.88,325 V343 C1049.88,350 1049.88,350 1049.88,357 V375 C1049.88,382 1049.88,382 1049.88,389 V407 C1049.88,414 1049.88,414 1049.88,421 V439 C1049.88,446 1053.28,446 1053.28,453 V471 C1053.28,478 1055.87,478 1055.87,485 V503 C1055.87,510 1080.79,510 1080.79,517 V535 C1080.79,542 1115.50,542 1115.50,549 V567 C1115.50,567 984.27,567 984.27,567 V549 C984.27,542 1018.97,542 1018.97,535 V517 C1018.97,510 1043.90,510 1043.90,503 V485 C1043.90,478 1046.48,478 1046.48,471 V453 C1046.48,446 1049.88,446 1049.88,439 V421 C1049.88,414 1049.88,414 1049.88,407 V389 C1049.88,382 1049.88,382 1049.88,375 V357 C1049.88,350 1049.88,350 1049.88,343 V325 C1049.88,318 1049.88,318 1049.88,311 V293 C1049.88,286 1049.88,286 1049.88,279 V261 C1049.88,254 1049.88,254 1049.88,247 V229 C1049.88,222 1049.88,222 1049.88,215 V197 C1049.88,190 1049.88,190 1049.88,183 V165 C1049.88,158 1049.88,158 1049.88,151 V133 Z'/>
<rect class='bar' x='1046.48' y='453' width='6.80' height='18'/>
<text class='percent' x='1058.28' y='466'>4%</text>
<rect class='bar' x='1043.90' y='485' width='11.97' height='18'/>
<text class='percent' x='1060.87' y='498'>7%</text>
<rect class='bar' x='1018.97' y='517' width='61.82' height='18'/>
<text class='percent inside' x='1049.88' y='530'>36%</text>
<rect class='bar' x='984.27' y='549' width='131.23' height='18'/>
<text class='percent inside' x='1049.88' y='562'>77%</text>
</g>
<text class='heading' x='1216.34' y='116'>Unsettled</text>
<path class='bracket' d='M1221.74,165 H1231.74 V181 M1221.74,215 H1231.74 V199'/>
<text class='swaps' x='1231.74' y='194'>28%</text>
<path class='bracket' d='M1221.74,229 H1231.74 V245 M1221.74,279 H1231.74 V263'/>
<text class='swaps' x='1231.74' y='258'>7%</text>
<path class='bracket' d='M1257.74,261 H1267.74 V277 M1257.74,311 H1267.74 V295'/>
<text class='swaps' x='1267.74' y='290'>30%</text>
<path class='bracket' d='M1221.74,357 H1231.74 V373 M1221.74,407 H1231.74 V391'/>
<text class='swaps' x='1231.74' y='386'>43%</text>
<path class='bracket' d='M1221.74,453 H1231.74 V469 M1221.74,503 H1231.74 V487'/>
<text class='swaps' x='1231.74' y='482'>10%</text>
<text class='note' x='32' y='610'>The known dates put the older sections at the top. Rows show order, and not equal steps of time.</text>
<text class='note' x='32' y='633'>Each bar is a style&#39;s share of a section&#39;s stones. Where a bar falls short of its pale spindle, the style dips instead of simply rising and fading.</text>
<text class='note' x='32' y='656'>Sections that traded places in over 5% of 200 resamples (seed 1) share a bracket. Its figure is how often its two ends did.</text>
<text class='note' x='32' y='679'>* Fewer than 20 stones. Resampling so few can understate the doubt about a section&#39;s place.</text>
</svg>
