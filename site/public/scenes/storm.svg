<svg xmlns="http://www.w3.org/2000/svg" width="1600" height="1000" viewBox="0 0 1600 1000" preserveAspectRatio="xMidYMid slice">
  <linearGradient id="storm-sky" x2="0" y2="1"><stop offset="0" stop-color="#081722"/><stop offset="1" stop-color="#2f6470"/></linearGradient>
  <linearGradient id="storm-beam" x2="1" y2="0"><stop offset="0" stop-color="#ffe9a3d0"/><stop offset="1" stop-color="#ffe9a300"/></linearGradient>
  <path d="M0 0h1600v800H0z" fill="url(#storm-sky)"/>
  <g fill="#071019" opacity=".5"><ellipse cx="0" cy="83" rx="171" ry="113"/><ellipse cx="200" cy="15" rx="228" ry="100"/><ellipse cx="400" cy="56" rx="216" ry="108"/><ellipse cx="600" cy="83" rx="182" ry="118"/><ellipse cx="800" cy="36" rx="224" ry="103"/><ellipse cx="1000" cy="24" rx="177" ry="93"/><ellipse cx="1200" cy="17" rx="191" ry="128"/><ellipse cx="1400" cy="29" rx="247" ry="92"/><ellipse cx="1600" cy="79" rx="232" ry="127"/></g>
  <path d="M420 150l-70 190h56l-76 240 150-286h-60l56-144z" fill="#e8f6f4"/>
  <path d="M700 366l900-170v400z" fill="url(#storm-beam)"/>
  <g transform="translate(700 610) scale(0.66)"><path d="M-58 0l22-330h72l22 330z" fill="#cfdcd8"/><path d="M-54-60l4-62h100l4 62zM-45-190l4-62h82l4 62z" fill="#a83c36"/><path d="M14-330h22l22 330h-36z" fill="#071019" opacity=".25"/><path d="M-27-398h54v54h-54z" fill="#ffe9a3"/><path d="M-52-346h104v18h-104zM-40-396l40-42 40 42zM-12 0v-32a12 12 0 0 1 24 0v32z" fill="#071019"/></g>
  <path d="M540 760l90-152h140l120 152z" fill="#071019"/>
  <path d="M-40 700q90 25 140 -50q8 45 60 50q90 25 140 -50q8 45 60 50q90 25 140 -50q8 45 60 50q90 25 140 -50q8 45 60 50q90 25 140 -50q8 45 60 50q90 25 140 -50q8 45 60 50q90 25 140 -50q8 45 60 50q90 25 140 -50q8 45 60 50q90 25 140 -50q8 45 60 50V1010H-40z" fill="#24606c" stroke="#bfe3e0" stroke-opacity=".35" stroke-width="3"/>
  <g transform="translate(960 722) rotate(-12)"><path d="M-74 0h148l-30 44h-92z" fill="#071019"/><path d="M4-8v-140l62 140zM-6-8v-104l-48 104z" fill="#f6e7c8"/></g>
  <path d="M-190 790q135 35 210 -70q12 63 90 70q135 35 210 -70q12 63 90 70q135 35 210 -70q12 63 90 70q135 35 210 -70q12 63 90 70q135 35 210 -70q12 63 90 70q135 35 210 -70q12 63 90 70V1010H-190z" fill="#174a58" stroke="#bfe3e0" stroke-opacity=".35" stroke-width="3"/>
  <path d="M-90 880q189 50 294 -100q17 90 126 100q189 50 294 -100q17 90 126 100q189 50 294 -100q17 90 126 100q189 50 294 -100q17 90 126 100q189 50 294 -100q17 90 126 100V1010H-90z" fill="#0e3442" stroke="#bfe3e0" stroke-opacity=".35" stroke-width="3"/>
  <path d="M-300 975q252 65 392 -130q22 117 168 130q252 65 392 -130q22 117 168 130q252 65 392 -130q22 117 168 130q252 65 392 -130q22 117 168 130V1010H-300z" fill="#08202c" stroke="#bfe3e0" stroke-opacity=".35" stroke-width="3"/>
  <path d="M510 329l-18 52M72 125l-18 52M1083 299l-18 52M1584 419l-18 52M1334 205l-18 52M978 206l-18 52M495 449l-18 52M840 503l-18 52M75 224l-18 52M862 454l-18 52M509 662l-18 52M876 850l-18 52M441 510l-18 52M384 32l-18 52M75 260l-18 52M518 248l-18 52M1076 213l-18 52M1581 237l-18 52M854 890l-18 52M535 145l-18 52M665 52l-18 52M644 578l-18 52M239 583l-18 52M825 922l-18 52M1337 669l-18 52M1619 734l-18 52M1525 41l-18 52M1012 396l-18 52M190 440l-18 52M431 894l-18 52M1172 921l-18 52M338 344l-18 52M606 672l-18 52M965 818l-18 52M1315 322l-18 52M860 540l-18 52M440 670l-18 52M1641 702l-18 52M1640 274l-18 52M693 944l-18 52M803 508l-18 52M152 879l-18 52M573 642l-18 52M1368 195l-18 52M91 404l-18 52M1268 130l-18 52M1570 275l-18 52M1366 876l-18 52M123 890l-18 52M342 704l-18 52M1300 475l-18 52M1165 483l-18 52M1528 413l-18 52M799 223l-18 52M1634 3l-18 52M432 944l-18 52M321 13l-18 52M1249 897l-18 52M527 118l-18 52M810 829l-18 52M1576 801l-18 52M780 898l-18 52M455 563l-18 52M109 899l-18 52M413 165l-18 52M1375 622l-18 52M677 838l-18 52M1151 792l-18 52M1606 482l-18 52M1078 450l-18 52M54 80l-18 52M70 712l-18 52M1217 115l-18 52M1001 574l-18 52M526 622l-18 52M1585 142l-18 52M84 371l-18 52M163 786l-18 52M1071 926l-18 52M21 304l-18 52M710 847l-18 52M153 87l-18 52M1112 464l-18 52M780 210l-18 52M1612 318l-18 52M795 239l-18 52M1553 498l-18 52M819 97l-18 52M158 117l-18 52M1271 817l-18 52M749 524l-18 52M888 425l-18 52M1456 795l-18 52M909 68l-18 52M1287 902l-18 52M401 652l-18 52M619 856l-18 52M980 432l-18 52M242 817l-18 52M1143 171l-18 52M761 895l-18 52M333 180l-18 52M1447 152l-18 52M668 506l-18 52M693 264l-18 52M1109 925l-18 52M9 727l-18 52M345 5l-18 52M1327 319l-18 52M247 558l-18 52" fill="none" stroke="#cfe9e6" stroke-width="2" stroke-linecap="round" opacity="0.25"/>
</svg>
