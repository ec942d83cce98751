<svg xmlns="http://www.w3.org/2000/svg" viewBox="0 0 200 300">
  <path d="M112 6C108 44 140 66 162 102C180 131 192 162 192 198C192 256 152 294 100 294
           C48 294 8 256 8 202C8 172 16 146 30 122C32 134 36 142 42 146
           C38 88 66 36 112 6Z"/>
</svg>
