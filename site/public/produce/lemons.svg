<svg xmlns="http://www.w3.org/2000/svg" viewBox="-60 -60 120 120">
  <radialGradient id="shadow"><stop offset=".7" stop-color="#1d0f05" stop-opacity=".45"/><stop offset="1" stop-color="#1d0f05" stop-opacity="0"/></radialGradient>
  <ellipse cy="10" rx="52" ry="41" fill="url(#shadow)"/>
  <radialGradient id="skin" cx="0.36" cy="0.3" r="0.8"><stop stop-color="#fffab0"/><stop offset=".55" stop-color="#fbdf2c"/><stop offset="1" stop-color="#dcae0c"/></radialGradient>
  <path d="M-53-5C-46-8-38-39 0-39S46-9 54-5V5C46 9 38 39 0 39S-46 8-53 5Z" fill="url(#skin)"/>
  <path d="M-28-14Q-20-26-6-27" fill="none" stroke="#fff" stroke-width="5" stroke-linecap="round" opacity="0.6"/>
</svg>
