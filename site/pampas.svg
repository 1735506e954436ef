<svg xmlns="http://www.w3.org/2000/svg" viewBox="0 0 640 240" fill="#24130c">
  <title>Cattle and a windmill on the pampas at sunset</title>
  <defs>
    <path id="cow" d="M3 9Q4 5 9 5L40 6Q46 3 51 6L57 5 59 2 61 5 66 13Q66 17 62 17L55 16Q52 24 47 27L46 40H42L41 29 38 29 37 40H34L33 29Q24 31 16 28L15 40H11L11 30 8 40H4L5 24 4 16 2 29H0Z"/>
    <path id="grazing" d="M3 9Q4 5 9 5L40 6Q47 5 52 12L60 22 64 21 62 26 65 37Q62 41 58 38L53 29 47 27 46 40H42L41 29 38 29 37 40H34L33 29Q24 31 16 28L15 40H11L11 30 8 40H4L5 24 4 16 2 29H0Z"/>
  </defs>
  <circle cx="330" cy="186" r="62" fill="#f6c36b"/>
  <rect y="184" width="640" height="56"/>
  <use href="#cow" transform="translate(262 137) scale(1.2)"/>
  <use href="#cow" transform="translate(392 159) scale(-.65 .65)"/>
  <use href="#grazing" transform="translate(110 145)"/>
  <use href="#grazing" transform="translate(75 165) scale(-.5 .5)"/>
  <g fill="none" stroke="#24130c">
    <path stroke-width="2" d="M512 185 528 62 544 185M514 168H542L518 140H538L521 113H535L524 90H532M528 58H562"/>
    <circle cx="528" cy="58" r="15" stroke-width="16" stroke-dasharray="3.2 2.04"/>
  </g>
  <circle cx="528" cy="58" r="4"/>
  <path d="M556 58 572 49V67ZM556 172H612V185H556Z"/>
</svg>
