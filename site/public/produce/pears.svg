<svg xmlns="http://www.w3.org/2000/svg" viewBox="-60 -60 120 120">
  <radialGradient id="shadow"><stop offset=".7" stop-color="#1d0f05" stop-opacity=".45"/><stop offset="1" stop-color="#1d0f05" stop-opacity="0"/></radialGradient>
  <ellipse cy="19" rx="42" ry="40" fill="url(#shadow)"/>
  <radialGradient id="skin" cx="0.36" cy="0.45" r="0.8"><stop stop-color="#f4ee9a"/><stop offset=".55" stop-color="#cfc94a"/><stop offset="1" stop-color="#8e9128"/></radialGradient>
  <radialGradient id="blush"><stop offset=".3" stop-color="#dd7a35" stop-opacity="0.6"/><stop offset="1" stop-color="#dd7a35" stop-opacity="0"/></radialGradient>
  <path d="M0-45C17-45 16-22 26-8 52 26 30 51 0 51S-52 26-26-8C-16-22-17-45 0-45" fill="url(#skin)"/>
  <circle cx="14" cy="21" r="23" fill="url(#blush)"/>
  <path d="M0-43Q1-52 7-56" fill="none" stroke="#5b3a1a" stroke-width="4" stroke-linecap="round"/>
</svg>
