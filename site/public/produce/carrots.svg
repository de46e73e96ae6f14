<svg xmlns="http://www.w3.org/2000/svg" viewBox="-60 -60 120 120">
  <radialGradient id="shadow"><stop offset=".7" stop-color="#1d0f05" stop-opacity=".45"/><stop offset="1" stop-color="#1d0f05" stop-opacity="0"/></radialGradient>
  <ellipse cy="6" rx="50" ry="14" fill="url(#shadow)"/>
  <radialGradient id="skin" cx="0.3" cy="0.2" r="0.8"><stop stop-color="#ffb057"/><stop offset=".55" stop-color="#f5801a"/><stop offset="1" stop-color="#cf560a"/></radialGradient>
  <path d="M-40 0l-13-7M-40 0h-15M-40 0l-12 7" fill="none" stroke="#4d9a35" stroke-width="3.5" stroke-linecap="round"/>
  <path d="M-36-13C-6-13 30-7 52-1V2C30 8-6 13-36 13-47 11-47-11-36-13" fill="url(#skin)"/>
  <path d="M-22-11v8M-6 3v7M10-8v6M26 1v4" fill="none" stroke="#b84a08" stroke-width="1.5" stroke-linecap="round" opacity="0.6"/>
</svg>
