<svg xmlns="http://www.w3.org/2000/svg" viewBox="-60 -60 120 120">
  <radialGradient id="shadow"><stop offset=".7" stop-color="#1d0f05" stop-opacity=".45"/><stop offset="1" stop-color="#1d0f05" stop-opacity="0"/></radialGradient>
  <ellipse cy="10" rx="52" ry="50" fill="url(#shadow)"/>
  <radialGradient id="skin" cx="0.36" cy="0.3" r="0.8"><stop stop-color="#e6f58c"/><stop offset=".55" stop-color="#9ccb3b"/><stop offset="1" stop-color="#5a8f21"/></radialGradient>
  <path d="M0-38C22-56 51-40 50-4 49 30 26 54 0 47-26 54-49 30-50-4-51-40-22-56 0-38" fill="url(#skin)"/>
  <path d="M-12-31Q0-23 12-31" fill="none" stroke="#4f7d1d" stroke-width="3" stroke-linecap="round" opacity="0.6"/>
  <path d="M0-28Q0-44 7-52" fill="none" stroke="#5b3a1a" stroke-width="4" stroke-linecap="round"/>
  <path d="M-35-10Q-33-24-23-28" fill="none" stroke="#fff" stroke-width="5" stroke-linecap="round" opacity="0.5"/>
</svg>
