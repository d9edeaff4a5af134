<svg xmlns="http://www.w3.org/2000/svg" viewBox="0 0 520 150">
  <!-- A paper ship comes in under the mountains of Port Louis. -->
  <circle cx="318" cy="66" r="40" fill="#e9b35c"/>
  <path d="M170 132 236 112 272 98 296 104 326 82 340 78 346 60 352 58 356 74 384 92 410 70 424 46 427 38 424 35 427 30 431 34 429 39 436 54 458 78 484 72 520 96V132Z" fill="#34507a"/>
  <path d="M270 132 330 112 366 116 412 100 452 110 490 102 520 112V132Z" fill="#294267"/>
  <g fill="#f6eedb">
    <path d="M62 112H196L176 133H82Z"/>
    <path d="M112 32H146Q152 43 148 54H110Q116 43 112 32ZM108 58H150Q157 69 152 80H106Q113 69 108 58ZM104 84H154Q160 95 156 106H102Q109 95 104 84Z"/>
    <path d="M98 52V106H64ZM162 54 208 106H164Q168 80 162 54Z" opacity=".85"/>
  </g>
  <path d="M62 112 129 124 196 112 176 133H82Z" fill="#d8cbab"/>
  <path d="M129 18V32M129 106V112" stroke="#f6eedb" stroke-width="2"/>
  <path d="M130 17 146 21 130 26Z" fill="#e9b35c"/>
  <path d="M112 65H148M112 72H142M110 91H150M110 98H138M116 40H142M116 47H136" stroke="#34507a" opacity=".5"/>
  <path d="M20 133H520M60 141H150M176 141H240M290 141H350M110 148H200M304 148H336M390 141H470" stroke="#7f9cc6" stroke-width="1.5" stroke-linecap="round"/>
</svg>
