<svg xmlns="http://www.w3.org/2000/svg" viewBox="0 0 200 290">
  <path d="M100 42C127 42 140 62 143 90C146 122 158 134 172 154C184 171 192 188 192 210
           C192 256 152 282 100 282C48 282 8 256 8 210C8 188 16 171 28 154
           C42 134 54 122 57 90C60 62 73 42 100 42Z"/>
  <path d="M96 46C96 30 100 16 110 6L117 11C108 20 104 32 104 46Z"/>
</svg>
