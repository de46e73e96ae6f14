<svg xmlns="http://www.w3.org/2000/svg" viewBox="-60 -60 120 120">
  <radialGradient id="shadow"><stop offset=".7" stop-color="#1d0f05" stop-opacity=".45"/><stop offset="1" stop-color="#1d0f05" stop-opacity="0"/></radialGradient>
  <ellipse cy="10" rx="54" ry="50" fill="url(#shadow)"/>
  <radialGradient id="skin" cx="0.5" cy="0.45" r="0.55"><stop stop-color="#b9e36c"/><stop offset=".55" stop-color="#7fc23f"/><stop offset="1" stop-color="#3f8a2a"/></radialGradient>
  <path d="M0-48Q14-56 24-42Q42-44 42-25Q57-16 48 0Q56 18 40 26Q40 45 22 42Q10 56-2 47Q-18 54-26 40Q-45 40-43 22Q-57 12-48-3Q-55-20-40-27Q-39-46-21-42Q-12-55 0-48" fill="url(#skin)"/>
  <path d="M0-48Q14-56 24-42Q42-44 42-25Q57-16 48 0Q56 18 40 26Q40 45 22 42Q10 56-2 47Q-18 54-26 40Q-45 40-43 22Q-57 12-48-3Q-55-20-40-27Q-39-46-21-42Q-12-55 0-48" fill="#9bd452" stroke="#5ba032" stroke-width="2" transform="translate(0 -3) rotate(20) scale(0.76)"/>
  <path d="M0-48Q14-56 24-42Q42-44 42-25Q57-16 48 0Q56 18 40 26Q40 45 22 42Q10 56-2 47Q-18 54-26 40Q-45 40-43 22Q-57 12-48-3Q-55-20-40-27Q-39-46-21-42Q-12-55 0-48" fill="#c0e673" stroke="#5ba032" stroke-width="2.5" transform="translate(0 -6) rotate(45) scale(0.52)"/>
  <path d="M0-48Q14-56 24-42Q42-44 42-25Q57-16 48 0Q56 18 40 26Q40 45 22 42Q10 56-2 47Q-18 54-26 40Q-45 40-43 22Q-57 12-48-3Q-55-20-40-27Q-39-46-21-42Q-12-55 0-48" fill="#e4f5a5" stroke="#5ba032" stroke-width="3.5" transform="translate(0 -8) rotate(5) scale(0.27)"/>
  <path d="M0 22V44M-24 10l-16 12M24 10l16 12" fill="none" stroke="#e4f5a5" stroke-width="2" stroke-linecap="round" opacity="0.6"/>
</svg>
