<svg xmlns="http://www.w3.org/2000/svg" viewBox="-60 -60 120 120">
  <radialGradient id="shadow"><stop offset=".7" stop-color="#1d0f05" stop-opacity=".45"/><stop offset="1" stop-color="#1d0f05" stop-opacity="0"/></radialGradient>
  <ellipse cy="10" rx="50" ry="50" fill="url(#shadow)"/>
  <radialGradient id="skin" cx="0.36" cy="0.3" r="0.8"><stop stop-color="#ffd777"/><stop offset=".55" stop-color="#ffa826"/><stop offset="1" stop-color="#e0740f"/></radialGradient>
  <radialGradient id="blush"><stop offset=".3" stop-color="#ee5a24" stop-opacity="0.6"/><stop offset="1" stop-color="#ee5a24" stop-opacity="0"/></radialGradient>
  <ellipse rx="47" ry="50" fill="url(#skin)"/>
  <circle cx="17" cy="10" r="27" fill="url(#blush)"/>
  <path d="M2-45C-13-22-13 16-3 42" fill="none" stroke="#c45f0c" stroke-width="4" stroke-linecap="round" opacity="0.5"/>
</svg>
