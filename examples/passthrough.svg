<svg xmlns="http://www.w3.org/2000/svg" width="1221" height="892" viewBox="0 0 1221 892">
<title>Mixed reality, deferred lighting</title>
<style>
  text { font: 12px "DejaVu Sans Mono", Menlo, Consolas, monospace; fill: #232a35 }
  .paper { fill: #fdfcf9 }
  .title { font-size: 20px; font-weight: bold }
  .quiet { fill: #687180 }
  .alarm { fill: #b81d4a; font-weight: bold }
  .number { fill: #fff; font-size: 11px; font-weight: bold }
  .name { paint-order: stroke; stroke: #fdfcf9; stroke-width: 4px; stroke-linejoin: round }
  .lane { fill: #232a35; fill-opacity: 0.035 }
  .rail { stroke: #c9cdd4; stroke-width: 2px }
  .stem { stroke: #a9b0bb }
  .left { fill: #2478c8 }
  .right { fill: #e07412 }
  .shared { fill: #6f7a8a }
  .write { fill: #161b24; stroke: #fdfcf9; stroke-width: 1.5px }
  .read { fill: #fff; stroke: #161b24; stroke-width: 2px }
  .count { fill: #c9cdd4 }
  .peak { fill: #d62b5c }
  .crowded { fill: #d62b5c; fill-opacity: 0.1; stroke: #d62b5c; stroke-dasharray: 4 3 }
</style>
<rect class="paper" width="1221" height="892"/>
<text class="title" x="28" y="42">Mixed reality, deferred lighting</text>
<text class="quiet" x="28" y="66">25 passes in 18 steps, 32 buffers on 11 tracks.</text>
<text class="alarm" x="28" y="85">Most crowded: 17 buffers alive at step 11, lighting ×2. No order of these steps needs fewer.</text>
<text class='quiet' x='84' y='257' text-anchor='end'>track 1</text>
<rect class="lane" x="92" y="227" width="1089" height="38"/><text class='quiet' x='84' y='295' text-anchor='end'>track 2</text>
<text class='quiet' x='84' y='333' text-anchor='end'>track 3</text>
<rect class="lane" x="92" y="303" width="1089" height="38"/><text class='quiet' x='84' y='371' text-anchor='end'>track 4</text>
<text class='quiet' x='84' y='409' text-anchor='end'>track 5</text>
<rect class="lane" x="92" y="379" width="1089" height="38"/><text class='quiet' x='84' y='447' text-anchor='end'>track 6</text>
<text class='quiet' x='84' y='485' text-anchor='end'>track 7</text>
<rect class="lane" x="92" y="455" width="1089" height="38"/><text class='quiet' x='84' y='523' text-anchor='end'>track 8</text>
<text class='quiet' x='84' y='561' text-anchor='end'>track 9</text>
<rect class="lane" x="92" y="531" width="1089" height="38"/><text class='quiet' x='84' y='599' text-anchor='end'>track 10</text>
<text class='quiet' x='84' y='637' text-anchor='end'>track 11</text>
<rect class="lane" x="92" y="607" width="1089" height="38"/><text class='quiet' x='84' y='735' text-anchor='end'>alive</text>
<rect class="crowded" x="695" y="184" width="44" height="561" rx="8"/>
<text class="alarm" x="717" y="763" text-anchor="middle">most crowded</text>
<g class="alive"><rect class="count" x="108" y="716" width="28" height="23"/>
<text class="quiet" x="122" y="711" text-anchor="middle">6</text></g>
<g class="alive"><rect class="count" x="181" y="716" width="28" height="23"/>
<text class="quiet" x="195" y="711" text-anchor="middle">6</text></g>
<g class="alive"><rect class="count" x="239" y="716" width="28" height="23"/>
<text class="quiet" x="253" y="711" text-anchor="middle">6</text></g>
<g class="alive"><rect class="count" x="297" y="716" width="28" height="23"/>
<text class="quiet" x="311" y="711" text-anchor="middle">6</text></g>
<g class="alive"><rect class="count" x="355" y="712" width="28" height="27"/>
<text class="quiet" x="369" y="707" text-anchor="middle">7</text></g>
<g class="alive"><rect class="count" x="413" y="716" width="28" height="23"/>
<text class="quiet" x="427" y="711" text-anchor="middle">6</text></g>
<g class="alive"><rect class="count" x="471" y="712" width="28" height="27"/>
<text class="quiet" x="485" y="707" text-anchor="middle">7</text></g>
<g class="alive"><rect class="count" x="529" y="712" width="28" height="27"/>
<text class="quiet" x="543" y="707" text-anchor="middle">7</text></g>
<g class="alive"><rect class="count" x="587" y="690" width="28" height="49"/>
<text class="quiet" x="601" y="685" text-anchor="middle">13</text></g>
<g class="alive"><rect class="count" x="645" y="682" width="28" height="57"/>
<text class="quiet" x="659" y="677" text-anchor="middle">15</text></g>
<g class="alive"><rect class="peak" x="703" y="675" width="28" height="64"/>
<text class="alarm" x="717" y="670" text-anchor="middle">17</text></g>
<g class="alive"><rect class="count" x="761" y="705" width="28" height="34"/>
<text class="quiet" x="775" y="700" text-anchor="middle">9</text></g>
<g class="alive"><rect class="count" x="819" y="705" width="28" height="34"/>
<text class="quiet" x="833" y="700" text-anchor="middle">9</text></g>
<g class="alive"><rect class="count" x="877" y="716" width="28" height="23"/>
<text class="quiet" x="891" y="711" text-anchor="middle">6</text></g>
<g class="alive"><rect class="count" x="935" y="708" width="28" height="31"/>
<text class="quiet" x="949" y="703" text-anchor="middle">8</text></g>
<g class="alive"><rect class="count" x="993" y="701" width="28" height="38"/>
<text class="quiet" x="1007" y="696" text-anchor="middle">10</text></g>
<g class="alive"><rect class="count" x="1051" y="705" width="28" height="34"/>
<text class="quiet" x="1065" y="700" text-anchor="middle">9</text></g>
<g class="alive"><rect class="count" x="1109" y="720" width="28" height="19"/>
<text class="quiet" x="1123" y="715" text-anchor="middle">5</text></g>
<text class='quiet' x='84' y='205' text-anchor='end'>passes</text>
<path class='rail' d='M92 201H1181'/>
<g class="pass"><title>denoise.L</title>
<path class="stem" d="M122 201V405"/>
<circle class='left' cx='122' cy='201' r='13'/>
<text class="number" x="122" y="205" text-anchor="middle">1</text>
<text transform="translate(128 180) rotate(-45)">denoise.L</text></g>
<g class="pass"><title>denoise.R</title>
<path class="stem" d="M195 201V405"/>
<circle class='right' cx='195' cy='201' r='13'/>
<text class="number" x="195" y="205" text-anchor="middle">2</text>
<text transform="translate(201 180) rotate(-45)">denoise.R</text></g>
<g class="pass"><title>rectify.L</title>
<path class="stem" d="M253 201V367"/>
<circle class='left' cx='253' cy='201' r='13'/>
<text class="number" x="253" y="205" text-anchor="middle">3</text>
<text transform="translate(259 180) rotate(-45)">rectify.L</text></g>
<g class="pass"><title>find_hands</title>
<path class="stem" d="M311 201V329"/>
<circle class='shared' cx='311' cy='201' r='13'/>
<text class="number" x="311" y="205" text-anchor="middle">4</text>
<text transform="translate(317 180) rotate(-45)">find_hands</text></g>
<g class="pass"><title>rectify.R</title>
<path class="stem" d="M369 201V443"/>
<circle class='right' cx='369' cy='201' r='13'/>
<text class="number" x="369" y="205" text-anchor="middle">5</text>
<text transform="translate(375 180) rotate(-45)">rectify.R</text></g>
<g class="pass"><title>shadow_casters</title>
<path class="stem" d="M427 201V329"/>
<circle class='shared' cx='427' cy='201' r='13'/>
<text class="number" x="427" y="205" text-anchor="middle">6</text>
<text transform="translate(433 180) rotate(-45)">shadow_casters</text></g>
<g class="pass"><title>shadow_filter</title>
<path class="stem" d="M485 201V405"/>
<circle class='shared' cx='485' cy='201' r='13'/>
<text class="number" x="485" y="205" text-anchor="middle">7</text>
<text transform="translate(491 180) rotate(-45)">shadow_filter</text></g>
<g class="pass"><title>sky_probe</title>
<path class="stem" d="M543 201V329"/>
<circle class='shared' cx='543' cy='201' r='13'/>
<text class="number" x="543" y="205" text-anchor="middle">8</text>
<text transform="translate(549 180) rotate(-45)">sky_probe</text></g>
<g class="pass"><title>geometry.L and geometry.R</title>
<path class="stem" d="M601 201V557"/>
<circle class='left' cx='601' cy='201' r='13'/><path class='right' d='M601 188a13 13 0 0 1 0 26z'/>
<text class="number" x="601" y="205" text-anchor="middle">9</text>
<text transform="translate(607 180) rotate(-45)">geometry ×2</text></g>
<g class="pass"><title>occlusion.L and occlusion.R</title>
<path class="stem" d="M659 201V595"/>
<circle class='left' cx='659' cy='201' r='13'/><path class='right' d='M659 188a13 13 0 0 1 0 26z'/>
<text class="number" x="659" y="205" text-anchor="middle">10</text>
<text transform="translate(665 180) rotate(-45)">occlusion ×2</text></g>
<g class="pass"><title>lighting.L and lighting.R</title>
<path class="stem" d="M717 201V633"/>
<circle class='left' cx='717' cy='201' r='13'/><path class='right' d='M717 188a13 13 0 0 1 0 26z'/>
<text class="number" x="717" y="205" text-anchor="middle">11</text>
<text transform="translate(723 180) rotate(-45)">lighting ×2</text></g>
<g class="pass"><title>particles.L and particles.R</title>
<path class="stem" d="M775 201V633"/>
<circle class='left' cx='775' cy='201' r='13'/><path class='right' d='M775 188a13 13 0 0 1 0 26z'/>
<text class="number" x="775" y="205" text-anchor="middle">12</text>
<text transform="translate(781 180) rotate(-45)">particles ×2</text></g>
<g class="pass"><title>antialias.L and antialias.R</title>
<path class="stem" d="M833 201V633"/>
<circle class='left' cx='833' cy='201' r='13'/><path class='right' d='M833 188a13 13 0 0 1 0 26z'/>
<text class="number" x="833" y="205" text-anchor="middle">13</text>
<text transform="translate(839 180) rotate(-45)">antialias ×2</text></g>
<g class="pass"><title>menu</title>
<path class="stem" d="M891 201V291"/>
<circle class='shared' cx='891' cy='201' r='13'/>
<text class="number" x="891" y="205" text-anchor="middle">14</text>
<text transform="translate(897 180) rotate(-45)">menu</text></g>
<g class="pass"><title>bloom.L and bloom.R</title>
<path class="stem" d="M949 201V405"/>
<circle class='left' cx='949' cy='201' r='13'/><path class='right' d='M949 188a13 13 0 0 1 0 26z'/>
<text class="number" x="949" y="205" text-anchor="middle">15</text>
<text transform="translate(955 180) rotate(-45)">bloom ×2</text></g>
<g class="pass"><title>tonemap.L and tonemap.R</title>
<path class="stem" d="M1007 201V481"/>
<circle class='left' cx='1007' cy='201' r='13'/><path class='right' d='M1007 188a13 13 0 0 1 0 26z'/>
<text class="number" x="1007" y="205" text-anchor="middle">16</text>
<text transform="translate(1013 180) rotate(-45)">tonemap ×2</text></g>
<g class="pass"><title>compose</title>
<path class="stem" d="M1065 201V481"/>
<circle class='shared' cx='1065' cy='201' r='13'/>
<text class="number" x="1065" y="205" text-anchor="middle">17</text>
<text transform="translate(1071 180) rotate(-45)">compose</text></g>
<g class="pass"><title>lens_warp</title>
<path class="stem" d="M1123 201V405"/>
<circle class='shared' cx='1123' cy='201' r='13'/>
<text class="number" x="1123" y="205" text-anchor="middle">18</text>
<text transform="translate(1129 180) rotate(-45)">lens_warp</text></g>
<g class="buffer"><title>lens_map</title>
<rect class='shared' x='92' y='250' width='1043' height='6' rx='3'/><circle class='read' cx='1123' cy='253' r='5'/>
<text class="name" x="131" y="242">lens_map</text></g>
<g class="buffer"><title>history.L and history.R</title>
<rect class='left' x='92' y='285' width='753' height='6' rx='3'/><rect class='right' x='92' y='291' width='753' height='6' rx='3'/><circle class='read' cx='833' cy='291' r='5'/>
<text class="name" x="131" y="280">history ×2</text></g>
<g class="buffer"><title>clean.L</title>
<rect class='left' x='110' y='326' width='155' height='6' rx='3'/><circle class='write' cx='122' cy='329' r='7'/><circle class='read' cx='253' cy='329' r='5'/>
<text class="name" x="131" y="318">clean.L</text></g>
<g class="buffer"><title>camera.R</title>
<rect class='right' x='92' y='364' width='115' height='6' rx='3'/><circle class='read' cx='195' cy='367' r='5'/>
<text class="name" x="131" y="356">camera.R</text></g>
<g class="buffer"><title>camera.L</title>
<rect class='left' x='92' y='402' width='42' height='6' rx='3'/><circle class='read' cx='122' cy='405' r='5'/>
<text class="name" x="131" y="394">camera.L</text></g>
<g class="buffer"><title>clean.R</title>
<rect class='right' x='183' y='402' width='198' height='6' rx='3'/><circle class='write' cx='195' cy='405' r='7'/><circle class='read' cx='369' cy='405' r='5'/>
<text class="name" x="204" y="394">clean.R</text></g>
<g class="buffer"><title>room.L</title>
<rect class='left' x='241' y='364' width='836' height='6' rx='3'/><circle class='write' cx='253' cy='367' r='7'/><circle class='read' cx='1065' cy='367' r='5'/>
<text class="name" x="262" y="356">room.L</text></g>
<g class="buffer"><title>hands</title>
<rect class='shared' x='299' y='326' width='82' height='6' rx='3'/><circle class='write' cx='311' cy='329' r='7'/><circle class='read' cx='369' cy='329' r='5'/>
<text class="name" x="320" y="318">hands</text></g>
<g class="buffer"><title>room.R</title>
<rect class='right' x='357' y='440' width='720' height='6' rx='3'/><circle class='write' cx='369' cy='443' r='7'/><circle class='read' cx='1065' cy='443' r='5'/>
<text class="name" x="378" y="432">room.R</text></g>
<g class="buffer"><title>shadow_raw</title>
<rect class='shared' x='415' y='326' width='82' height='6' rx='3'/><circle class='write' cx='427' cy='329' r='7'/><circle class='read' cx='485' cy='329' r='5'/>
<text class="name" x="436" y="318">shadow_raw</text></g>
<g class="buffer"><title>shadow</title>
<rect class='shared' x='473' y='402' width='256' height='6' rx='3'/><circle class='write' cx='485' cy='405' r='7'/><circle class='read' cx='717' cy='405' r='5'/>
<text class="name" x="494" y="394">shadow</text></g>
<g class="buffer"><title>sky</title>
<rect class='shared' x='531' y='326' width='198' height='6' rx='3'/><circle class='write' cx='543' cy='329' r='7'/><circle class='read' cx='717' cy='329' r='5'/>
<text class="name" x="552" y="318">sky</text></g>
<g class="buffer"><title>depth.L and depth.R</title>
<rect class='left' x='589' y='475' width='198' height='6' rx='3'/><rect class='right' x='589' y='481' width='198' height='6' rx='3'/><circle class='write' cx='601' cy='481' r='7'/><circle class='read' cx='659' cy='481' r='5'/><circle class='read' cx='717' cy='481' r='5'/><circle class='read' cx='775' cy='481' r='5'/>
<text class="name" x="610" y="470">depth ×2</text></g>
<g class="buffer"><title>albedo.L and albedo.R</title>
<rect class='left' x='589' y='513' width='140' height='6' rx='3'/><rect class='right' x='589' y='519' width='140' height='6' rx='3'/><circle class='write' cx='601' cy='519' r='7'/><circle class='read' cx='717' cy='519' r='5'/>
<text class="name" x="610" y="508">albedo ×2</text></g>
<g class="buffer"><title>normal.L and normal.R</title>
<rect class='left' x='589' y='551' width='140' height='6' rx='3'/><rect class='right' x='589' y='557' width='140' height='6' rx='3'/><circle class='write' cx='601' cy='557' r='7'/><circle class='read' cx='659' cy='557' r='5'/><circle class='read' cx='717' cy='557' r='5'/>
<text class="name" x="610" y="546">normal ×2</text></g>
<g class="buffer"><title>ao.L and ao.R</title>
<rect class='left' x='647' y='589' width='82' height='6' rx='3'/><rect class='right' x='647' y='595' width='82' height='6' rx='3'/><circle class='write' cx='659' cy='595' r='7'/><circle class='read' cx='717' cy='595' r='5'/>
<text class="name" x="668" y="584">ao ×2</text></g>
<g class="buffer"><title>hdr.L and hdr.R</title>
<rect class='left' x='705' y='627' width='140' height='6' rx='3'/><rect class='right' x='705' y='633' width='140' height='6' rx='3'/><circle class='write' cx='717' cy='633' r='7'/><circle class='write' cx='775' cy='633' r='7'/><circle class='read' cx='833' cy='633' r='5'/>
<text class="name" x="726" y="622">hdr ×2</text></g>
<g class="buffer"><title>next_history.L and next_history.R</title>
<rect class='left' x='821' y='323' width='360' height='6' rx='3'/><rect class='right' x='821' y='329' width='360' height='6' rx='3'/><circle class='write' cx='833' cy='329' r='7'/><circle class='read' cx='949' cy='329' r='5'/><circle class='read' cx='1007' cy='329' r='5'/>
<text class="name" x="842" y="318">next_history ×2</text></g>
<g class="buffer"><title>menu</title>
<rect class='shared' x='879' y='288' width='198' height='6' rx='3'/><circle class='write' cx='891' cy='291' r='7'/><circle class='read' cx='1065' cy='291' r='5'/>
<text class="name" x="900" y="280">menu</text></g>
<g class="buffer"><title>glow.L and glow.R</title>
<rect class='left' x='937' y='399' width='82' height='6' rx='3'/><rect class='right' x='937' y='405' width='82' height='6' rx='3'/><circle class='write' cx='949' cy='405' r='7'/><circle class='read' cx='1007' cy='405' r='5'/>
<text class="name" x="958" y="394">glow ×2</text></g>
<g class="buffer"><title>scene.L and scene.R</title>
<rect class='left' x='995' y='475' width='82' height='6' rx='3'/><rect class='right' x='995' y='481' width='82' height='6' rx='3'/><circle class='write' cx='1007' cy='481' r='7'/><circle class='read' cx='1065' cy='481' r='5'/>
<text class="name" x="1016" y="470">scene ×2</text></g>
<g class="buffer"><title>layers</title>
<rect class='shared' x='1053' y='402' width='82' height='6' rx='3'/><circle class='write' cx='1065' cy='405' r='7'/><circle class='read' cx='1123' cy='405' r='5'/>
<text class="name" x="1074" y="394">layers</text></g>
<g class="buffer"><title>panel</title>
<rect class='shared' x='1111' y='288' width='70' height='6' rx='3'/><circle class='write' cx='1123' cy='291' r='7'/>
<text class="name" x="1132" y="280">panel</text></g>

<circle class='write' cx='35' cy='801' r='7'/><text x='49' y='805'>write</text>
<circle class='read' cx='117' cy='801' r='5'/><text x='131' y='805'>read</text>
<rect class='left' x='185' y='798' width='28' height='6' rx='3'/><text x='220' y='805'>left eye</text>
<rect class='right' x='303' y='798' width='28' height='6' rx='3'/><text x='338' y='805'>right eye</text>
<rect class='left' x='428' y='795' width='28' height='6' rx='3'/><rect class='right' x='428' y='801' width='28' height='6' rx='3'/><text x='463' y='805'>both, folded: counts twice</text>
<rect class='shared' x='678' y='798' width='28' height='6' rx='3'/><text x='713' y='805'>shared</text>
<text class='quiet' x='28' y='835'>Removed passes: show_normals.L, histogram.</text>
<text class='quiet' x='28' y='854'>Removed buffers: debug_view.L, exposure.</text>
<text class='quiet' x='28' y='873'>Not folded (denoise, rectify): rectify.R reads hands, but rectify.L doesn&#39;t read hands.</text>
</svg>
