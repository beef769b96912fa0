<svg xmlns='http://www.w3.org/2000/svg' viewBox='0 0 960 154' font-family='sans-serif'>
<title>Stuck after 0 moves in 0 trips, with 1 square unfilled</title>
<defs>
<rect id='blockbot-goal' x='-0.38' y='-0.38' width='0.76' height='0.76' rx='0.1' fill='#183d46' stroke='#2a8c82' stroke-width='0.05'/>
<rect id='blockbot-landing' x='-0.4' y='-0.4' width='0.8' height='0.8' rx='0.1' fill='none' stroke='#ffffff' stroke-width='0.07'/>
<path id='blockbot-unfilled' d='M-0.25,-0.25l0.5,0.5m0,-0.5l-0.5,0.5' stroke='#ff5d6c' stroke-width='0.12' stroke-linecap='round'/>
<g id='blockbot-module'>
<rect x='-0.485' y='-0.485' width='0.97' height='0.97' rx='0.14'/>
<rect x='-0.3' y='-0.3' width='0.6' height='0.6' rx='0.1' fill='#000000' opacity='0.16'/>
<circle r='0.09' fill='#ffffff' opacity='0.75'/>
</g>
</defs>
<rect width='960' height='154' fill='#111827'/>
<g transform='translate(32.00 88) scale(1.9955456570155903) translate(0.5 0.5)'>
<rect x='-0.5' y='-0.5' width='449' height='1' fill='#1a2335' opacity='0.88'/>
<use href='#blockbot-goal' x='448' y='0'/>
<use href='#blockbot-module' transform='translate(0,0)' fill='#ff5d6c'><animate attributeName='fill' calcMode='discrete' values='#f6ae3d;#ff5d6c' keyTimes='0;0.2500' dur='4.000s' repeatCount='1'/></use>
<g display='inline'><animate attributeName='display' calcMode='discrete' values='none;inline' keyTimes='0;0.2500' dur='4.000s' repeatCount='1'/><use href='#blockbot-unfilled' x='448' y='0'/></g>
</g>
<g transform='translate(480 44)'>
<g display='none'><animate attributeName='display' calcMode='discrete' values='inline;none' keyTimes='0;0.2500' dur='4.000s' repeatCount='1'/><text font-size='26' text-anchor='middle' dominant-baseline='central' fill='#cbd5e1'>1 module</text></g>
<g display='inline'><animate attributeName='display' calcMode='discrete' values='none;inline' keyTimes='0;0.2500' dur='4.000s' repeatCount='1'/><text font-size='26' text-anchor='middle' dominant-baseline='central' fill='#ff5d6c'>Stuck after 0 moves in 0 trips, with 1 square unfilled</text></g>
</g>
<g transform='translate(480 122)'>
<use href='#blockbot-module' fill='#f6ae3d' transform='translate(-412 0) scale(20)'/>
<text x='-394' y='5' font-size='16' fill='#cbd5e1'>out of place</text>
<use href='#blockbot-module' fill='#ffffff' transform='translate(-264 0) scale(20)'/>
<text x='-246' y='5' font-size='16' fill='#cbd5e1'>moving</text>
<use href='#blockbot-module' fill='#36c9b0' transform='translate(-116 0) scale(20)'/>
<text x='-98' y='5' font-size='16' fill='#cbd5e1'>in place</text>
<use href='#blockbot-goal' fill='none' transform='translate(32 0) scale(20)'/>
<text x='50' y='5' font-size='16' fill='#cbd5e1'>target</text>
<use href='#blockbot-module' fill='#ff5d6c' transform='translate(180 0) scale(20)'/>
<text x='198' y='5' font-size='16' fill='#cbd5e1'>stranded</text>
<use href='#blockbot-unfilled' fill='none' transform='translate(328 0) scale(20)'/>
<text x='346' y='5' font-size='16' fill='#cbd5e1'>unfilled</text>
</g>
</svg>
