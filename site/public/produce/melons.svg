<svg xmlns="http://www.w3.org/2000/svg" viewBox="-60 -60 120 120">
  <radialGradient id="shadow"><stop offset=".7" stop-color="#1d0f05" stop-opacity=".45"/><stop offset="1" stop-color="#1d0f05" stop-opacity="0"/></radialGradient>
  <ellipse cy="10" rx="52" ry="50" fill="url(#shadow)"/>
  <radialGradient id="skin" cx="0.36" cy="0.3" r="0.8"><stop stop-color="#f0efc0"/><stop offset=".55" stop-color="#c6cf8c"/><stop offset="1" stop-color="#85995a"/></radialGradient>
  <circle cx="0" cy="0" r="50" fill="url(#skin)"/>
  <path d="M0-42C-56-34-56 30-16 46M0-42C-26-20-24 26-7 48M0-42C18-20 20 26 7 48M0-42C52-34 54 30 18 45" fill="none" stroke="#4c7a4a" stroke-width="4" stroke-linecap="round" opacity="0.75"/>
  <circle cx="0" cy="-41" r="7" fill="#9a9a58"/>
  <path d="M0-41l4-9" fill="none" stroke="#6b6234" stroke-width="4" stroke-linecap="round"/>
</svg>
