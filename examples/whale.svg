<svg xmlns="http://www.w3.org/2000/svg" viewBox="0 0 400 190">
  <path fill-rule="evenodd"
        d="M8 108C8 58 50 32 112 32C180 32 224 66 268 88C300 104 326 96 334 66
           C312 60 298 42 298 18C318 24 336 30 346 44C356 30 374 24 394 22
           C392 46 380 62 360 68C356 138 276 182 150 182C62 182 8 158 8 108Z
           M26 112a4 4 0 1 0 8 0a4 4 0 1 0-8 0Z"/>
</svg>
