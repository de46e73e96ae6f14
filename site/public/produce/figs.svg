<svg xmlns="http://www.w3.org/2000/svg" viewBox="-60 -60 120 120">
  <radialGradient id="shadow"><stop offset=".7" stop-color="#1d0f05" stop-opacity=".45"/><stop offset="1" stop-color="#1d0f05" stop-opacity="0"/></radialGradient>
  <ellipse cy="17" rx="50" ry="42" fill="url(#shadow)"/>
  <radialGradient id="skin" cx="0.36" cy="0.45" r="0.8"><stop stop-color="#a678b0"/><stop offset=".55" stop-color="#643672"/><stop offset="1" stop-color="#321a45"/></radialGradient>
  <path d="M-6-48H6C10-28 47-18 47 14 47 38 24 50 0 50S-47 38-47 14C-47-18-10-28-6-48" fill="url(#skin)"/>
  <path d="M-4-30C-28-6-30 20-18 40M4-30C26-6 30 20 18 40M0-28V42" fill="none" stroke="#d3b0d8" stroke-width="2" stroke-linecap="round" opacity="0.3"/>
  <path d="M-5-54H6L10-36 0-40-9-35Z" fill="#8aa548"/>
</svg>
