<svg xmlns="http://www.w3.org/2000/svg" viewBox="0 0 1200 260">
  <defs>
    <radialGradient id="glow">
      <stop offset=".3" stop-color="#ffd489" stop-opacity=".6"/>
      <stop offset="1" stop-color="#ffd489" stop-opacity="0"/>
    </radialGradient>
    <g id="car">
      <rect width="128" height="30" rx="6" fill="#12162f"/>
      <path d="M12 12h108" stroke="#ffcf7a" stroke-width="9" stroke-dasharray="13 10"/>
      <path d="M16 31h16m64 0h16" stroke="#12162f" stroke-width="7" stroke-linecap="round"/>
    </g>
    <pattern id="arches" y="214" width="60" height="46" patternUnits="userSpaceOnUse">
      <path d="M0 0h60v46h-8V34a22 22 0 0 0-44 0v12H0z" fill="#12162f"/>
    </pattern>
  </defs>
  <circle cx="880" cy="125" r="125" fill="url(#glow)"/>
  <circle cx="880" cy="125" r="44" fill="#ffdf9e"/>
  <path d="M0 130l110-52 80 40 120-78 100 70 70-30 120 62 110-54 160 62 130-64 90 40 110-46v180H0z" fill="#5b4a82"/>
  <path d="M0 176q150-50 320-8t330-4 300 8 250-18v106H0z" fill="#343566"/>
  <rect y="214" width="1200" height="46" fill="url(#arches)"/>
  <use href="#car" x="250" y="180"/>
  <use href="#car" x="382" y="180"/>
  <use href="#car" x="514" y="180"/>
  <use href="#car" x="646" y="180"/>
  <path d="M784 180h76q24 2 36 26v8H778v-28q0-6 6-6z" fill="#12162f"/>
  <path d="M856 187h9q9 3 14 10h-23z" fill="#ffcf7a"/>
</svg>
