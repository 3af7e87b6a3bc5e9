<svg xmlns="http://www.w3.org/2000/svg" width="1600" height="1000" viewBox="0 0 1600 1000" preserveAspectRatio="xMidYMid slice">
  <linearGradient id="dawn-sky" x2="0" y2="1"><stop offset="0" stop-color="#7db7d1"/><stop offset="0.55" stop-color="#fbd9c0"/><stop offset="1" stop-color="#ffb06b"/></linearGradient>
  <linearGradient id="dawn-sea" x2="0" y2="1"><stop offset="0" stop-color="#f6b98e"/><stop offset="0.4" stop-color="#79a9b8"/><stop offset="1" stop-color="#2f6a86"/></linearGradient>
  <path d="M0 0h1600v640H0z" fill="url(#dawn-sky)"/>
  <g fill="#fff6d8"><circle cx="800" cy="560" r="330" opacity=".18"/><circle cx="800" cy="560" r="230" opacity=".3"/><circle cx="800" cy="560" r="140"/></g>
  <path d="M0 470l170-50 190 110 110 20 130 90H0z" fill="#b98d9b"/>
  <g transform="translate(1190 575) scale(0.3)"><path d="M-58 0l22-330h72l22 330z" fill="#fff8ee"/><path d="M-54-60l4-62h100l4 62zM-45-190l4-62h82l4 62z" fill="#d9483b"/><path d="M14-330h22l22 330h-36z" fill="#4b3f63" opacity=".25"/><path d="M-27-398h54v54h-54z" fill="#ffe9a3"/><path d="M-52-346h104v18h-104zM-40-396l40-42 40 42zM-12 0v-32a12 12 0 0 1 24 0v32z" fill="#4b3f63"/></g>
  <path d="M1040 640l110-68h130l130-50 190 40v78z" fill="#7a6388"/>
  <path d="M0 640h1600v360H0z" fill="url(#dawn-sea)"/>
  <path d="M769 656h64M741 671h125M760 688h87M735 707h123M721 728h143M745 751h149M747 776h157M739 803h148M725 832h168M696 863h216M696 896h249M708 931h243" fill="none" stroke="#fff6d8" stroke-width="7" stroke-linecap="round" opacity="0.8"/>
  <g transform="translate(560 800)"><path d="M-84 0h168l-32 38h-108z" fill="#2b2a4a"/><path d="M4-10v-180l76 180z" fill="#fffaf0"/><path d="M-8-10v-130l-60 130z" fill="#d9483b"/></g>
  <path d="M980 250q18-18 34 4q16-22 34-4M1080 310q18-18 34 4q16-22 34-4M900 330q18-18 34 4q16-22 34-4" fill="none" stroke="#4b3f63" stroke-width="5" stroke-linecap="round" opacity="1"/>
</svg>
