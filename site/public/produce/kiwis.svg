<svg xmlns="http://www.w3.org/2000/svg" viewBox="-60 -60 120 120">
  <radialGradient id="shadow"><stop offset=".7" stop-color="#1d0f05" stop-opacity=".45"/><stop offset="1" stop-color="#1d0f05" stop-opacity="0"/></radialGradient>
  <ellipse cy="10" rx="53" ry="41" fill="url(#shadow)"/>
  <radialGradient id="skin" cx="0.36" cy="0.3" r="0.8"><stop stop-color="#b99a66"/><stop offset=".55" stop-color="#8a6a3c"/><stop offset="1" stop-color="#584122"/></radialGradient>
  <ellipse rx="50" ry="39" fill="url(#skin)"/>
  <path d="M-36-10Q0-34 36-10M-40 4Q0-10 40 4M-32 20Q0 18 32 20" fill="none" stroke="#d8c08e" stroke-width="2" stroke-linecap="round" opacity="0.5" stroke-dasharray="1 8"/>
  <circle cx="44" cy="0" r="4" fill="#3e2c16"/>
</svg>
