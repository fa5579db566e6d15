<svg xmlns='http://www.w3.org/2000/svg' width='1400' height='749' viewBox='0 0 1400 749'>
<title>Old Hill Burying Ground</title>
<style>
text { font: 13px Helvetica, Arial, sans-serif; fill: #2e2b27; }
.paper { fill: #fbf8f1; }
.stripe { fill: #f4efe4; }
.rule { fill: none; stroke: #b9b1a1; }
.title { font: 26px Georgia, "Times New Roman", serif; }
.note, .subtitle { fill: #625c52; }
.heading { font-size: 12px; font-weight: bold; fill: #625c52; }
.style { font-size: 12px; font-weight: bold; text-anchor: middle; fill: currentColor; }
.year { font-weight: bold; }
.inferred { font-style: italic; fill: #625c52; }
.right { text-anchor: end; }
.spindle { fill: currentColor; fill-opacity: 0.2; }
.spine { stroke: currentColor; stroke-opacity: 0.25; }
.bar { fill: currentColor; }
.percent { font-size: 11px; }
.inside { text-anchor: middle; font-weight: bold; fill: #fff; }
.arrow { fill: none; stroke: #625c52; stroke-width: 1.4; stroke-linejoin: round; }
.end { font-size: 12px; font-style: italic; text-anchor: middle; fill: #625c52; }
.bracket { fill: none; stroke: #b3362b; stroke-width: 1.6; stroke-linejoin: round; }
.few { font-weight: bold; fill: #b3362b; }
.swaps { font-size: 11px; text-anchor: middle; fill: #b3362b; }
.ink0 { color: #3f4f63; }
.ink1 { color: #a1621c; }
.ink2 { color: #47754f; }
.ink3 { color: #76588c; }
.ink4 { color: #2d7482; }
.ink5 { color: #8e4a45; }
.ink6 { color: #6d6a2c; }
</style>
<rect class='paper' width='100%' height='100%'/>
<text class='title' x='32' y='54'>Old Hill Burying Ground</text>
<text class='subtitle' x='32' y='78'>14 sections · 1,001 stones · 4 known dates</text>
<text class='heading' x='84' y='116'>Section</text>
<text class='heading' x='235.38' y='116'>Year</text>
<text class='heading right' x='1276.72' y='116'>Stones</text>
<path class='rule' d='M74,126 H1294.72 M74,574 H1294.72'/>
<text class='end' x='48' y='146'>older</text>
<path class='arrow' d='M48,153 V549 m-4,-6 l4,6 l4,-6'/>
<text class='end' x='48' y='562'>newer</text>
<text class='section' x='84' y='146'>Founders&#39; Knoll</text>
<text class='year' x='235.38' y='146'>1722</text>
<text class='stones right' x='1276.72' y='146'>74</text>
<rect class='stripe' x='74' y='158' width='1220.72' height='31.50'/>
<text class='section' x='84' y='178'>North Gate</text>
<text class='stones right' x='1276.72' y='178'>66</text>
<text class='section' x='84' y='210'>Well Path</text>
<text class='stones right' x='1276.72' y='210'>50</text>
<rect class='stripe' x='74' y='222' width='1220.72' height='31.50'/>
<text class='section' x='84' y='242'>Chapel Yard</text>
<text class='year' x='235.38' y='242'>1768</text>
<text class='stones right' x='1276.72' y='242'>85</text>
<text class='section' x='84' y='274'>Strangers&#39; Corner</text>
<text class='stones right' x='1276.72' y='274'>12</text>
<text class='few' x='1278.72' y='274'>*</text>
<rect class='stripe' x='74' y='286' width='1220.72' height='31.50'/>
<text class='section' x='84' y='306'>Elm Row</text>
<text class='stones right' x='1276.72' y='306'>87</text>
<text class='section' x='84' y='338'>East Wall</text>
<text class='stones right' x='1276.72' y='338'>75</text>
<rect class='stripe' x='74' y='350' width='1220.72' height='31.50'/>
<text class='section' x='84' y='370'>Old Orchard</text>
<text class='stones right' x='1276.72' y='370'>91</text>
<text class='section' x='84' y='402'>Parsonage Lot</text>
<text class='stones right' x='1276.72' y='402'>38</text>
<rect class='stripe' x='74' y='414' width='1220.72' height='31.50'/>
<text class='section' x='84' y='434'>Pine Walk</text>
<text class='year' x='235.38' y='434'>1838</text>
<text class='stones right' x='1276.72' y='434'>97</text>
<text class='section' x='84' y='466'>Brook Side</text>
<text class='stones right' x='1276.72' y='466'>75</text>
<rect class='stripe' x='74' y='478' width='1220.72' height='31.50'/>
<text class='section' x='84' y='498'>Lower Meadow</text>
<text class='stones right' x='1276.72' y='498'>71</text>
<text class='section' x='84' y='530'>Hearse House</text>
<text class='stones right' x='1276.72' y='530'>66</text>
<rect class='stripe' x='74' y='542' width='1220.72' height='31.50'/>
<text class='section' x='84' y='562'>New Ground</text>
<text class='year' x='235.38' y='562'>1895</text>
<text class='stones right' x='1276.72' y='562'>114</text>
<text class='heading' x='283.54' y='116'>Estimate</text>
<text class='inferred' x='283.54' y='178'>1722-1768</text>
<text class='inferred' x='283.54' y='210'>1722-1768</text>
<text class='inferred' x='283.54' y='274'>1722-1838</text>
<text class='inferred' x='283.54' y='306'>1768-1838</text>
<text class='inferred' x='283.54' y='338'>1768-1838</text>
<text class='inferred' x='283.54' y='370'>1768-1838</text>
<text class='inferred' x='283.54' y='402'>1768-1838</text>
<text class='inferred' x='283.54' y='466'>1838-1895</text>
<text class='inferred' x='283.54' y='498'>1838-1895</text>
<text class='inferred' x='283.54' y='530'>1838-1895</text>
<g class='ink0'>
<text class='style' x='460.47' y='116'>Death&#39;s head</text>
<path class='spine' d='M460.47,126 V574'/>
<path class='spindle' d='M542.03,133 V151 C542.03,158 527.44,158 527.44,165 V183 C527.44,190 523.37,190 523.37,197 V215 C523.37,222 499.47,222 499.47,229 V247 C499.47,254 481.72,254 481.72,261 V279 C481.72,286 477.08,286 477.08,293 V311 C477.08,318 465.01,318 465.01,325 V343 C465.01,350 460.47,350 460.47,357 V375 C460.47,382 460.47,382 460.47,389 V407 C460.47,414 460.47,414 460.47,421 V439 C460.47,446 460.47,446 460.47,453 V471 C460.47,478 460.47,478 460.47,485 V503 C460.47,510 460.47,510 460.47,517 V535 C460.47,542 460.47,542 460.47,549 V567 C460.47,567 460.47,567 460.47,567 V549 C460.47,542 460.47,542 460.47,535 V517 C460.47,510 460.47,510 460.47,503 V485 C460.47,478 460.47,478 460.47,471 V453 C460.47,446 460.47,446 460.47,439 V421 C460.47,414 460.47,414 460.47,407 V389 C460.47,382 460.47,382 460.47,375 V357 C460.47,350 455.94,350 455.94,343 V325 C455.94,318 443.86,318 443.86,311 V293 C443.86,286 439.22,286 439.22,279 V261 C439.22,254 421.47,254 421.47,247 V229 C421.47,222 397.57,222 397.57,215 V197 C397.57,190 393.50,190 393.50,183 V165 C393.50,158 378.92,158 378.92,151 V133 Z'/>
<rect class='bar' x='378.92' y='133' width='163.11' height='18'/>
<text class='percent inside' x='460.47' y='146'>96%</text>
<rect class='bar' x='393.50' y='165' width='133.94' height='18'/>
<text class='percent inside' x='460.47' y='178'>79%</text>
<rect class='bar' x='397.57' y='197' width='125.80' height='18'/>
<text class='percent inside' x='460.47' y='210'>74%</text>
<rect class='bar' x='421.47' y='229' width='78' height='18'/>
<text class='percent inside' x='460.47' y='242'>46%</text>
<rect class='bar' x='439.22' y='261' width='42.50' height='18'/>
<text class='percent inside' x='460.47' y='274'>25%</text>
<rect class='bar' x='443.86' y='293' width='33.22' height='18'/>
<text class='percent inside' x='460.47' y='306'>20%</text>
<rect class='bar' x='455.94' y='325' width='9.07' height='18'/>
<text class='percent' x='470.01' y='338'>5%</text>
</g>
<g class='ink1'>
<text class='style' x='619.63' y='116'>Cherub</text>
<path class='spine' d='M619.63,126 V574'/>
<path class='spindle' d='M623.07,133 V151 C623.07,158 637.66,158 637.66,165 V183 C637.66,190 641.73,190 641.73,197 V215 C641.73,222 663.63,222 663.63,229 V247 C663.63,254 676.29,254 676.29,261 V279 C676.29,286 679.22,286 679.22,293 V311 C679.22,318 662.69,318 662.69,325 V343 C662.69,350 628.57,350 628.57,357 V375 C628.57,382 628.57,382 628.57,389 V407 C628.57,414 619.63,414 619.63,421 V439 C619.63,446 619.63,446 619.63,453 V471 C619.63,478 619.63,478 619.63,485 V503 C619.63,510 619.63,510 619.63,517 V535 C619.63,542 619.63,542 619.63,549 V567 C619.63,567 619.63,567 619.63,567 V549 C619.63,542 619.63,542 619.63,535 V517 C619.63,510 619.63,510 619.63,503 V485 C619.63,478 619.63,478 619.63,471 V453 C619.63,446 619.63,446 619.63,439 V421 C619.63,414 610.68,414 610.68,407 V389 C610.68,382 610.68,382 610.68,375 V357 C610.68,350 576.56,350 576.56,343 V325 C576.56,318 560.03,318 560.03,311 V293 C560.03,286 562.96,286 562.96,279 V261 C562.96,254 575.63,254 575.63,247 V229 C575.63,222 597.53,222 597.53,215 V197 C597.53,190 601.60,190 601.60,183 V165 C601.60,158 616.18,158 616.18,151 V133 Z'/>
<rect class='bar' x='616.18' y='133' width='6.89' height='18'/>
<text class='percent' x='628.07' y='146'>4%</text>
<rect class='bar' x='601.60' y='165' width='36.06' height='18'/>
<text class='percent inside' x='619.63' y='178'>21%</text>
<rect class='bar' x='597.53' y='197' width='44.20' height='18'/>
<text class='percent inside' x='619.63' y='210'>26%</text>
<rect class='bar' x='575.63' y='229' width='88' height='18'/>
<text class='percent inside' x='619.63' y='242'>52%</text>
<rect class='bar' x='562.96' y='261' width='113.33' height='18'/>
<text class='percent inside' x='619.63' y='274'>67%</text>
<rect class='bar' x='560.03' y='293' width='119.20' height='18'/>
<text class='percent inside' x='619.63' y='306'>70%</text>
<rect class='bar' x='576.56' y='325' width='86.13' height='18'/>
<text class='percent inside' x='619.63' y='338'>51%</text>
<rect class='bar' x='611.22' y='357' width='16.81' height='18'/>
<text class='percent' x='633.03' y='370'>10%</text>
<rect class='bar' x='610.68' y='389' width='17.89' height='18'/>
<text class='percent' x='633.57' y='402'>11%</text>
</g>
<g class='ink2'>
<text class='style' x='760.74' y='116'>Urn and willow</text>
<path class='spine' d='M760.74,126 V574'/>
<path class='spindle' d='M760.74,133 V151 C760.74,158 760.74,158 760.74,165 V183 C760.74,190 760.74,190 760.74,197 V215 C760.74,222 762.74,222 762.74,229 V247 C762.74,254 767.82,254 767.82,261 V279 C767.82,286 769.53,286 769.53,293 V311 C769.53,318 795.87,318 795.87,325 V343 C795.87,350 824.26,350 824.26,357 V375 C824.26,382 821.13,382 821.13,389 V407 C821.13,414 789.66,414 789.66,421 V439 C789.66,446 770.94,446 770.94,453 V471 C770.94,478 766.73,478 766.73,485 V503 C766.73,510 760.74,510 760.74,517 V535 C760.74,542 760.74,542 760.74,549 V567 C760.74,567 760.74,567 760.74,567 V549 C760.74,542 760.74,542 760.74,535 V517 C760.74,510 754.75,510 754.75,503 V485 C754.75,478 750.54,478 750.54,471 V453 C750.54,446 731.82,446 731.82,439 V421 C731.82,414 700.35,414 700.35,407 V389 C700.35,382 697.22,382 697.22,375 V357 C697.22,350 725.61,350 725.61,343 V325 C725.61,318 751.95,318 751.95,311 V293 C751.95,286 753.66,286 753.66,279 V261 C753.66,254 758.74,254 758.74,247 V229 C758.74,222 760.74,222 760.74,215 V197 C760.74,190 760.74,190 760.74,183 V165 C760.74,158 760.74,158 760.74,151 V133 Z'/>
<rect class='bar' x='758.74' y='229' width='4' height='18'/>
<text class='percent' x='767.74' y='242'>2%</text>
<rect class='bar' x='753.66' y='261' width='14.17' height='18'/>
<text class='percent' x='772.82' y='274'>8%</text>
<rect class='bar' x='751.95' y='293' width='17.59' height='18'/>
<text class='percent' x='774.53' y='306'>10%</text>
<rect class='bar' x='725.61' y='325' width='70.27' height='18'/>
<text class='percent inside' x='760.74' y='338'>41%</text>
<rect class='bar' x='697.22' y='357' width='127.03' height='18'/>
<text class='percent inside' x='760.74' y='370'>75%</text>
<rect class='bar' x='700.35' y='389' width='120.79' height='18'/>
<text class='percent inside' x='760.74' y='402'>71%</text>
<rect class='bar' x='731.82' y='421' width='57.84' height='18'/>
<text class='percent inside' x='760.74' y='434'>34%</text>
<rect class='bar' x='750.54' y='453' width='20.40' height='18'/>
<text class='percent' x='775.94' y='466'>12%</text>
<rect class='bar' x='754.75' y='485' width='11.97' height='18'/>
<text class='percent' x='771.73' y='498'>7%</text>
</g>
<g class='ink3'>
<text class='style' x='890.45' y='116'>Marble tablet</text>
<path class='spine' d='M890.45,126 V574'/>
<path class='spindle' d='M890.45,133 V151 C890.45,158 890.45,158 890.45,165 V183 C890.45,190 890.45,190 890.45,197 V215 C890.45,222 890.45,222 890.45,229 V247 C890.45,254 890.45,254 890.45,261 V279 C890.45,286 890.45,286 890.45,293 V311 C890.45,318 892.72,318 892.72,325 V343 C892.72,350 902.59,350 902.59,357 V375 C902.59,382 906.11,382 906.11,389 V407 C906.11,414 938.65,414 938.65,421 V439 C938.65,446 936.92,446 936.92,453 V471 C936.92,478 933.55,478 933.55,485 V503 C933.55,510 912.35,510 912.35,517 V535 C912.35,542 897.16,542 897.16,549 V567 C897.16,567 883.74,567 883.74,567 V549 C883.74,542 868.56,542 868.56,535 V517 C868.56,510 847.35,510 847.35,503 V485 C847.35,478 843.99,478 843.99,471 V453 C843.99,446 842.26,446 842.26,439 V421 C842.26,414 874.79,414 874.79,407 V389 C874.79,382 878.31,382 878.31,375 V357 C878.31,350 888.19,350 888.19,343 V325 C888.19,318 890.45,318 890.45,311 V293 C890.45,286 890.45,286 890.45,279 V261 C890.45,254 890.45,254 890.45,247 V229 C890.45,222 890.45,222 890.45,215 V197 C890.45,190 890.45,190 890.45,183 V165 C890.45,158 890.45,158 890.45,151 V133 Z'/>
<rect class='bar' x='888.19' y='325' width='4.53' height='18'/>
<text class='percent' x='897.72' y='338'>3%</text>
<rect class='bar' x='878.31' y='357' width='24.29' height='18'/>
<text class='percent' x='907.59' y='370'>14%</text>
<rect class='bar' x='874.79' y='389' width='31.32' height='18'/>
<text class='percent' x='911.11' y='402'>18%</text>
<rect class='bar' x='842.26' y='421' width='96.39' height='18'/>
<text class='percent inside' x='890.45' y='434'>57%</text>
<rect class='bar' x='843.99' y='453' width='92.93' height='18'/>
<text class='percent inside' x='890.45' y='466'>55%</text>
<rect class='bar' x='847.35' y='485' width='86.20' height='18'/>
<text class='percent inside' x='890.45' y='498'>51%</text>
<rect class='bar' x='868.56' y='517' width='43.79' height='18'/>
<text class='percent inside' x='890.45' y='530'>26%</text>
<rect class='bar' x='883.74' y='549' width='13.42' height='18'/>
<text class='percent' x='902.16' y='562'>8%</text>
</g>
<g class='ink4'>
<text class='style' x='1004.65' y='116'>Obelisk</text>
<path class='spine' d='M1004.65,126 V574'/>
<path class='spindle' d='M1004.65,133 V151 C1004.65,158 1004.65,158 1004.65,165 V183 C1004.65,190 1004.65,190 1004.65,197 V215 C1004.65,222 1004.65,222 1004.65,229 V247 C1004.65,254 1004.65,254 1004.65,261 V279 C1004.65,286 1004.65,286 1004.65,293 V311 C1004.65,318 1004.65,318 1004.65,325 V343 C1004.65,350 1005.58,350 1005.58,357 V375 C1005.58,382 1005.58,382 1005.58,389 V407 C1005.58,414 1012.53,414 1012.53,421 V439 C1012.53,446 1029.58,446 1029.58,453 V471 C1029.58,478 1034.58,478 1034.58,485 V503 C1034.58,510 1036.84,510 1036.84,517 V535 C1036.84,542 1017.32,542 1017.32,549 V567 C1017.32,567 991.97,567 991.97,567 V549 C991.97,542 972.45,542 972.45,535 V517 C972.45,510 974.72,510 974.72,503 V485 C974.72,478 979.71,478 979.71,471 V453 C979.71,446 996.76,446 996.76,439 V421 C996.76,414 1003.71,414 1003.71,407 V389 C1003.71,382 1003.71,382 1003.71,375 V357 C1003.71,350 1004.65,350 1004.65,343 V325 C1004.65,318 1004.65,318 1004.65,311 V293 C1004.65,286 1004.65,286 1004.65,279 V261 C1004.65,254 1004.65,254 1004.65,247 V229 C1004.65,222 1004.65,222 1004.65,215 V197 C1004.65,190 1004.65,190 1004.65,183 V165 C1004.65,158 1004.65,158 1004.65,151 V133 Z'/>
<rect class='bar' x='1003.71' y='357' width='1.87' height='18'/>
<text class='percent' x='1010.58' y='370'>1%</text>
<rect class='bar' x='996.76' y='421' width='15.77' height='18'/>
<text class='percent' x='1017.53' y='434'>9%</text>
<rect class='bar' x='979.71' y='453' width='49.87' height='18'/>
<text class='percent inside' x='1004.65' y='466'>29%</text>
<rect class='bar' x='974.72' y='485' width='59.86' height='18'/>
<text class='percent inside' x='1004.65' y='498'>35%</text>
<rect class='bar' x='972.45' y='517' width='64.39' height='18'/>
<text class='percent inside' x='1004.65' y='530'>38%</text>
<rect class='bar' x='991.97' y='549' width='25.35' height='18'/>
<text class='percent' x='1022.32' y='562'>15%</text>
</g>
<g class='ink5'>
<text class='style' x='1136.26' y='116'>Granite block</text>
<path class='spine' d='M1136.26,126 V574'/>
<path class='spindle' d='M1136.26,133 V151 C1136.26,158 1136.26,158 1136.26,165 V183 C1136.26,190 1136.26,190 1136.26,197 V215 C1136.26,222 1136.26,222 1136.26,229 V247 C1136.26,254 1136.26,254 1136.26,261 V279 C1136.26,286 1136.26,286 1136.26,293 V311 C1136.26,318 1136.26,318 1136.26,325 V343 C1136.26,350 1136.26,350 1136.26,357 V375 C1136.26,382 1136.26,382 1136.26,389 V407 C1136.26,414 1136.26,414 1136.26,421 V439 C1136.26,446 1139.66,446 1139.66,453 V471 C1139.66,478 1142.25,478 1142.25,485 V503 C1142.25,510 1167.17,510 1167.17,517 V535 C1167.17,542 1201.88,542 1201.88,549 V567 C1201.88,567 1070.65,567 1070.65,567 V549 C1070.65,542 1105.35,542 1105.35,535 V517 C1105.35,510 1130.28,510 1130.28,503 V485 C1130.28,478 1132.86,478 1132.86,471 V453 C1132.86,446 1136.26,446 1136.26,439 V421 C1136.26,414 1136.26,414 1136.26,407 V389 C1136.26,382 1136.26,382 1136.26,375 V357 C1136.26,350 1136.26,350 1136.26,343 V325 C1136.26,318 1136.26,318 1136.26,311 V293 C1136.26,286 1136.26,286 1136.26,279 V261 C1136.26,254 1136.26,254 1136.26,247 V229 C1136.26,222 1136.26,222 1136.26,215 V197 C1136.26,190 1136.26,190 1136.26,183 V165 C1136.26,158 1136.26,158 1136.26,151 V133 Z'/>
<rect class='bar' x='1132.86' y='453' width='6.80' height='18'/>
<text class='percent' x='1144.66' y='466'>4%</text>
<rect class='bar' x='1130.28' y='485' width='11.97' height='18'/>
<text class='percent' x='1147.25' y='498'>7%</text>
<rect class='bar' x='1105.35' y='517' width='61.82' height='18'/>
<text class='percent inside' x='1136.26' y='530'>36%</text>
<rect class='bar' x='1070.65' y='549' width='131.23' height='18'/>
<text class='percent inside' x='1136.26' y='562'>77%</text>
</g>
<text class='heading' x='1302.72' y='116'>Unsettled</text>
<path class='bracket' d='M1308.12,165 H1318.12 V181 M1308.12,215 H1318.12 V199'/>
<text class='swaps' x='1318.12' y='194'>28%</text>
<path class='bracket' d='M1308.12,229 H1318.12 V245 M1308.12,279 H1318.12 V263'/>
<text class='swaps' x='1318.12' y='258'>7%</text>
<path class='bracket' d='M1344.12,261 H1354.12 V277 M1344.12,311 H1354.12 V295'/>
<text class='swaps' x='1354.12' y='290'>30%</text>
<path class='bracket' d='M1308.12,357 H1318.12 V373 M1308.12,407 H1318.12 V391'/>
<text class='swaps' x='1318.12' y='386'>43%</text>
<path class='bracket' d='M1308.12,453 H1318.12 V469 M1308.12,503 H1318.12 V487'/>
<text class='swaps' x='1318.12' y='482'>10%</text>
<text class='note' x='32' y='610'>The known dates put the older sections at the top. Rows show order, and not equal steps of time.</text>
<text class='note' x='32' y='633'>Each bar is a style&#39;s share of a section&#39;s stones. Where a bar falls short of its pale spindle, the style dips instead of simply rising and fading.</text>
<text class='note' x='32' y='656'>Sections that traded places in over 5% of 200 resamples (seed 1) share a bracket. Its figure is how often its two ends did.</text>
<text class='note' x='32' y='679'>An estimate, in italics, is not a known date. It follows from the section&#39;s own date, if it has one, and those of the sections above and below it that share no bracket</text>
<text class='note' x='32' y='697'>with it.</text>
<text class='note' x='32' y='720'>* Fewer than 20 stones. Resampling so few can understate the doubt about a section&#39;s place.</text>
</svg>
