<svg xmlns="http://www.w3.org/2000/svg" viewBox="-60 -60 120 120">
  <radialGradient id="shadow"><stop offset=".7" stop-color="#1d0f05" stop-opacity=".45"/><stop offset="1" stop-color="#1d0f05" stop-opacity="0"/></radialGradient>
  <ellipse cy="13" rx="42" ry="46" fill="url(#shadow)"/>
  <radialGradient id="skin" cx="0.36" cy="0.4" r="0.8"><stop stop-color="#6f8f3c"/><stop offset=".55" stop-color="#3b5524"/><stop offset="1" stop-color="#1d2b15"/></radialGradient>
  <path d="M0-50C20-50 22-28 31-10 50 28 28 51 0 51S-50 28-31-10C-22-28-20-50 0-50" fill="url(#skin)"/>
  <path d="M-6-36Q-34 14-16 36M6-34Q-6 6 2 42M14-20Q30 14 18 36" fill="none" stroke="#9db85c" stroke-width="2.5" stroke-linecap="round" opacity="0.45" stroke-dasharray=".1 8"/>
</svg>
