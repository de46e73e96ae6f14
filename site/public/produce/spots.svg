<svg xmlns="http://www.w3.org/2000/svg" viewBox="-60 -60 120 120">
  <radialGradient id="spot"><stop offset=".3" stop-color="#3d2210" stop-opacity="0.85"/><stop offset="1" stop-color="#3d2210" stop-opacity="0"/></radialGradient>
  <circle cx="0" cy="0" r="46" fill="url(#spot)" opacity=".4"/>
  <circle cx="-14" cy="-12" r="19" fill="url(#spot)"/>
  <circle cx="19" cy="-4" r="13" fill="url(#spot)"/>
  <circle cx="2" cy="18" r="10" fill="url(#spot)"/>
</svg>
