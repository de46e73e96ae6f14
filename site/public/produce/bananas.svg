<svg xmlns="http://www.w3.org/2000/svg" viewBox="-60 -60 120 120">
  <radialGradient id="shadow"><stop offset=".7" stop-color="#1d0f05" stop-opacity=".45"/><stop offset="1" stop-color="#1d0f05" stop-opacity="0"/></radialGradient>
  <ellipse cy="12" rx="48" ry="15" fill="url(#shadow)"/>
  <radialGradient id="skin" cx="0.5" cy="0.5" r="0.7"><stop stop-color="#fff29a"/><stop offset=".55" stop-color="#fbd93c"/><stop offset="1" stop-color="#dfae1c"/></radialGradient>
  <path d="M-46-17C-24 2 22 2 45-13L50-8C38 26-36 28-50-12Z" fill="url(#skin)"/>
  <path d="M-45-10C-26 14 26 14 46-8" fill="none" stroke="#c79512" stroke-width="1.5" stroke-linecap="round" opacity="0.7"/>
  <path d="M-47-13l-4-7" fill="none" stroke="#7f8a2c" stroke-width="6" stroke-linecap="round"/>
  <circle cx="48" cy="-10" r="3" fill="#4a3217"/>
</svg>
