<svg xmlns="http://www.w3.org/2000/svg" viewBox="-60 -60 120 120">
  <radialGradient id="shadow"><stop offset=".7" stop-color="#1d0f05" stop-opacity=".45"/><stop offset="1" stop-color="#1d0f05" stop-opacity="0"/></radialGradient>
  <ellipse cy="10" rx="46" ry="50" fill="url(#shadow)"/>
  <radialGradient id="skin" cx="0.36" cy="0.3" r="0.8"><stop stop-color="#ffe46b"/><stop offset=".55" stop-color="#fbb216"/><stop offset="1" stop-color="#d67b06"/></radialGradient>
  <path d="M0-38C16-50 44-44 43-14 42 14 40 48 20 48 10 53-10 53-20 48-40 48-42 14-43-14-44-44-16-50 0-38" fill="url(#skin)"/>
  <path d="M-12-30Q-22 6-14 45M12-30Q22 6 14 45" fill="none" stroke="#bd6904" stroke-width="3" stroke-linecap="round" opacity="0.45"/>
  <path d="M-14-36L0-42 14-36 0-27Z" fill="#3f7f2c"/>
  <path d="M0-36Q-1-48 8-52" fill="none" stroke="#3f7f2c" stroke-width="7" stroke-linecap="round"/>
  <path d="M-32-22Q-33-4-30 10" fill="none" stroke="#fff" stroke-width="5" stroke-linecap="round" opacity="0.55"/>
</svg>
