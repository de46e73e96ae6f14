<svg xmlns="http://www.w3.org/2000/svg" viewBox="-60 -60 120 120">
  <radialGradient id="shadow"><stop offset=".7" stop-color="#1d0f05" stop-opacity=".45"/><stop offset="1" stop-color="#1d0f05" stop-opacity="0"/></radialGradient>
  <ellipse cy="8" rx="52" ry="28" fill="url(#shadow)"/>
  <radialGradient id="skin" cx="0.55" cy="0.25" r="0.8"><stop stop-color="#8a55a8"/><stop offset=".55" stop-color="#48205f"/><stop offset="1" stop-color="#220d33"/></radialGradient>
  <path d="M-40-13C-16-12 2-27 24-27 58-27 60 26 22 27-4 28-26 20-41 8Z" fill="url(#skin)"/>
  <path d="M-44-12L-24-15-33-6-21 0-33 3-27 15-44 7Z" fill="#5e9138"/>
  <path d="M-42-3l-10-4" fill="none" stroke="#4d7a2c" stroke-width="6" stroke-linecap="round"/>
  <path d="M0-13Q18-22 34-17" fill="none" stroke="#fff" stroke-width="4" stroke-linecap="round" opacity="0.45"/>
</svg>
