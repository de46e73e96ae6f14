<svg xmlns="http://www.w3.org/2000/svg" viewBox="-60 -60 120 120">
  <radialGradient id="shadow"><stop offset=".7" stop-color="#1d0f05" stop-opacity=".45"/><stop offset="1" stop-color="#1d0f05" stop-opacity="0"/></radialGradient>
  <ellipse cy="10" rx="52" ry="50" fill="url(#shadow)"/>
  <radialGradient id="skin" cx="0.36" cy="0.3" r="0.8"><stop stop-color="#ff7c5c"/><stop offset=".55" stop-color="#e52c1d"/><stop offset="1" stop-color="#9e130f"/></radialGradient>
  <ellipse cy="2" rx="50" ry="46" fill="url(#skin)"/>
  <path d="M0-35L-18-43-11-31-29-25-9-23-11-8 2-21 17-11 12-26 29-32 10-34 12-46Z" fill="#3f7f2c"/>
  <path d="M1-29l2-13" fill="none" stroke="#2f6321" stroke-width="5" stroke-linecap="round"/>
  <path d="M-38 0Q-37-11-30-16" fill="none" stroke="#fff" stroke-width="5" stroke-linecap="round" opacity="0.6"/>
</svg>
