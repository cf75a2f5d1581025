<svg xmlns="http://www.w3.org/2000/svg" viewBox="0 0 320 400">
  <path stroke="#a9d3f0" stroke-opacity=".24" stroke-width="1.2" stroke-linecap="round" d="M147 99l-2 16 M92 158l-3 24 M156 321l-2 16 M198 44l-4 32 M318 172l-3 24 M206 259l-3 24 M135 91l-2 16 M134 242l-2 16 M151 45l-2 16 M288 153l-2 16 M11 149l-3 24 M301 360l-4 32 M167 260l-3 24 M107 211l-2 16 M224 306l-2 16 M155 220l-4 32 M239 82l-4 32 M127 156l-3 24 M140 22l-3 24 M49 23l-2 16 M244 320l-2 16 M151 265l-3 24 M281 331l-2 16 M249 358l-2 16 M183 74l-4 32 M108 34l-3 24"/>
</svg>
