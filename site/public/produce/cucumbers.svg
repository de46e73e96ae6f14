<svg xmlns="http://www.w3.org/2000/svg" viewBox="-60 -60 120 120">
  <radialGradient id="shadow"><stop offset=".7" stop-color="#1d0f05" stop-opacity=".45"/><stop offset="1" stop-color="#1d0f05" stop-opacity="0"/></radialGradient>
  <ellipse cy="4" rx="55" ry="11" fill="url(#shadow)"/>
  <path d="M-44 1Q0-5 44 1" fill="none" stroke="#1f5226" stroke-width="17" stroke-linecap="round"/>
  <path d="M-44-1Q0-7 44-1" fill="none" stroke="#35803a" stroke-width="11" stroke-linecap="round"/>
  <path d="M-40-3Q0-9 40-3" fill="none" stroke="#8cc873" stroke-width="2" stroke-linecap="round" opacity="0.7"/>
  <path d="M-53 2h1" fill="none" stroke="#b9c777" stroke-width="3" stroke-linecap="round"/>
</svg>
