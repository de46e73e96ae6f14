<svg xmlns="http://www.w3.org/2000/svg" viewBox="-60 -60 120 120">
  <radialGradient id="shadow"><stop offset=".7" stop-color="#1d0f05" stop-opacity=".45"/><stop offset="1" stop-color="#1d0f05" stop-opacity="0"/></radialGradient>
  <ellipse cy="10" rx="42" ry="48" fill="url(#shadow)"/>
  <radialGradient id="skin" cx="0.36" cy="0.3" r="0.8"><stop stop-color="#ff7a9a"/><stop offset=".55" stop-color="#e02a5c"/><stop offset="1" stop-color="#a3123f"/></radialGradient>
  <path d="M0 0C-44-8-46-48-18-40-14-60 14-60 18-40 46-48 44-8 0 0" fill="#4b9a38"/>
  <path d="M-20 18L0-4-20-30M0 24V-42M20 18L0-4 20-30" fill="none" stroke="#a8d67a" stroke-width="2.5" stroke-linecap="round"/>
  <circle cx="-24" cy="16" r="14" fill="url(#skin)"/>
  <path d="M-33 26q9-4 18 0l-9 11Z" fill="#fff4f0"/>
  <circle cx="24" cy="16" r="14" fill="url(#skin)"/>
  <path d="M15 26q9-4 18 0l-9 11Z" fill="#fff4f0"/>
  <circle cx="0" cy="14" r="14" fill="url(#skin)"/>
  <path d="M-9 24q9-4 18 0l-9 11Z" fill="#fff4f0"/>
  <circle cx="-13" cy="33" r="14" fill="url(#skin)"/>
  <path d="M-22 43q9-4 18 0l-9 11Z" fill="#fff4f0"/>
  <circle cx="13" cy="33" r="14" fill="url(#skin)"/>
  <path d="M4 43q9-4 18 0l-9 11Z" fill="#fff4f0"/>
</svg>
