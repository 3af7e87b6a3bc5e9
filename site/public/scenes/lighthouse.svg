<svg xmlns="http://www.w3.org/2000/svg" width="1600" height="1000" viewBox="0 0 1600 1000" preserveAspectRatio="xMidYMid slice">
  <linearGradient id="lighthouse-sky" x2="0" y2="1"><stop offset="0" stop-color="#161a45"/><stop offset="0.45" stop-color="#5a3a7e"/><stop offset="0.78" stop-color="#e2677a"/><stop offset="1" stop-color="#ffb877"/></linearGradient>
  <linearGradient id="lighthouse-sea" x2="0" y2="1"><stop offset="0" stop-color="#6b4583"/><stop offset="1" stop-color="#141738"/></linearGradient>
  <linearGradient id="lighthouse-beam" x2="1" y2="0"><stop offset="0" stop-color="#ffe9a300"/><stop offset="1" stop-color="#ffe9a3cc"/></linearGradient>
  <path d="M0 0h1600v700H0z" fill="url(#lighthouse-sky)"/>
  <path d="M483 155h.1M211 369h.1M811 245h.1M317 46h.1M136 10h.1M822 281h.1M592 30h.1M454 266h.1M1099 184h.1M566 88h.1M217 134h.1M439 13h.1M1312 133h.1M556 99h.1M337 158h.1M593 321h.1M1498 190h.1M177 310h.1M691 343h.1M794 259h.1M509 91h.1M506 242h.1M573 45h.1M1121 153h.1M14 149h.1M1172 360h.1M638 260h.1M399 211h.1M867 306h.1M590 220h.1M924 82h.1M477 156h.1M531 22h.1M166 23h.1M947 320h.1M574 265h.1M1094 331h.1M965 358h.1M702 74h.1M1379 100h.1M136 211h.1M415 325h.1M1295 225h.1M565 94h.1M728 223h.1M1529 301h.1M656 324h.1M1143 101h.1M662 51h.1M126 362h.1M468 142h.1M1567 298h.1M1260 121h.1M250 169h.1M363 148h.1M940 13h.1M87 182h.1M1428 42h.1M585 376h.1M1382 167h.1" fill="none" stroke="#fff" stroke-width="4" stroke-linecap="round" opacity="0.7"/>
  <circle cx="480" cy="680" r="110" fill="#ffe0a0"/>
  <path d="M0 700h1600v300H0z" fill="url(#lighthouse-sea)"/>
  <path d="M444 716h52M420 731h100M451 748h97M433 767h144M411 788h115M435 811h144M373 836h190M384 863h165M383 892h210M373 923h196" fill="none" stroke="#ffc58a" stroke-width="6" stroke-linecap="round" opacity="0.65"/>
  <path d="M930 272L0 110v330z" fill="url(#lighthouse-beam)"/>
  <g transform="translate(930 660) scale(1.05)"><path d="M-58 0l22-330h72l22 330z" fill="#fbeee0"/><path d="M-54-60l4-62h100l4 62zM-45-190l4-62h82l4 62z" fill="#d9483b"/><path d="M14-330h22l22 330h-36z" fill="#171532" opacity=".25"/><path d="M-27-398h54v54h-54z" fill="#ffe9a3"/><path d="M-52-346h104v18h-104zM-40-396l40-42 40 42zM-12 0v-32a12 12 0 0 1 24 0v32z" fill="#171532"/></g>
  <path d="M1020 660v-62l60-40 60 40v62z" fill="#2a2048"/><path d="M1068 606h24v26h-24z" fill="#ffe9a3"/>
  <path d="M620 1000l90-190 60-30 60-124 350-8 130 50 140 10 150 60v232z" fill="#1c1838"/>
  <path d="M840 1000l130-130 170-40 150 50 160-30 150 40v110z" fill="#100f26"/>
</svg>
