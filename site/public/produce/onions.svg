<svg xmlns="http://www.w3.org/2000/svg" viewBox="-60 -60 120 120">
  <radialGradient id="shadow"><stop offset=".7" stop-color="#1d0f05" stop-opacity=".45"/><stop offset="1" stop-color="#1d0f05" stop-opacity="0"/></radialGradient>
  <ellipse cy="13" rx="52" ry="46" fill="url(#shadow)"/>
  <radialGradient id="skin" cx="0.36" cy="0.4" r="0.8"><stop stop-color="#f7d59a"/><stop offset=".55" stop-color="#d99645"/><stop offset="1" stop-color="#985320"/></radialGradient>
  <path d="M-5-54L0-48 6-54C8-34 50-32 50 6 50 34 24 48 0 48S-50 34-50 6C-50-32-8-34-5-54" fill="url(#skin)"/>
  <path d="M-2-42C-44-14-42 28-10 45M0-42C-16-10-16 24-3 46M2-42C18-10 18 24 4 46M3-42C44-14 42 28 10 45" fill="none" stroke="#874616" stroke-width="1.5" stroke-linecap="round" opacity="0.45"/>
  <path d="M-5 48h10" fill="none" stroke="#e9d7ae" stroke-width="4" stroke-linecap="round"/>
</svg>
