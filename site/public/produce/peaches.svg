<svg xmlns="http://www.w3.org/2000/svg" viewBox="-60 -60 120 120">
  <radialGradient id="shadow"><stop offset=".7" stop-color="#1d0f05" stop-opacity=".45"/><stop offset="1" stop-color="#1d0f05" stop-opacity="0"/></radialGradient>
  <ellipse cy="10" rx="52" ry="50" fill="url(#shadow)"/>
  <radialGradient id="skin" cx="0.36" cy="0.3" r="0.8"><stop stop-color="#ffdc8f"/><stop offset=".55" stop-color="#fb9a52"/><stop offset="1" stop-color="#d4452f"/></radialGradient>
  <radialGradient id="blush"><stop offset=".3" stop-color="#d62f3a" stop-opacity="0.9"/><stop offset="1" stop-color="#d62f3a" stop-opacity="0"/></radialGradient>
  <path d="M0-44C24-57 50-36 50-1S25 49 0 50-50 33-50-1-24-57 0-44" fill="url(#skin)"/>
  <circle cx="13" cy="5" r="36" fill="url(#blush)"/>
  <path d="M0-40C-15-22-17 12-7 36" fill="none" stroke="#b8382a" stroke-width="3" stroke-linecap="round" opacity="0.45"/>
  <path d="M-2-41h5" fill="none" stroke="#6b3a1c" stroke-width="5" stroke-linecap="round"/>
</svg>
