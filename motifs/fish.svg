<svg xmlns="http://www.w3.org/2000/svg" viewBox="-105 -105 210 210">
  <title>Fish</title>

  <!-- Fins and tail -->
  <path d="M58 -36 C48 -52 38 -70 30 -93 C22 -80 14 -76 8 -76 C4 -70 -4 -67 -11 -67
           C-13 -60 -19 -56 -27 -54 C-25 -44 -27 -34 -33 -24 L-20 -10 Z"/>
  <path d="M56 36 C48 54 38 72 30 93 C20 78 14 62 14 44 Z"/>
  <path d="M9 42 C6 56 -4 66 -20 70 C-18 62 -21 56 -28 52 C-25 42 -27 32 -33 22 L-20 10 Z"/>
  <path d="M-36 -12 C-48 -18 -52 -44 -80 -58 C-74 -46 -73 -38 -76 -31 C-71 -25 -70 -19 -73 -13
           C-68 -9 -65 -5 -63 0 C-65 5 -68 9 -73 13 C-70 19 -71 25 -76 31 C-73 38 -74 46 -80 58
           C-52 44 -48 18 -36 12 Z"/>
  <g fill="none" stroke="white" stroke-width="1.7" stroke-linecap="round">
    <path d="M45 -42 Q36 -56 29 -78 M34 -44 Q26 -58 19 -72 M23 -44 Q16 -58 8 -69
             M12 -42 Q6 -54 -2 -63 M1 -38 Q-4 -50 -11 -59 M-9 -33 Q-13 -43 -20 -50
             M-18 -26 Q-20 -33 -23 -38"/>
    <path d="M44 42 Q37 58 30 78 M34 44 Q31 57 26 70 M24 44 Q23 52 21 60"/>
    <path d="M1 40 Q-3 54 -13 63 M-8 34 Q-11 44 -18 52 M-17 27 Q-19 33 -22 39"/>
    <path d="M-46 -10 Q-56 -30 -70 -45 M-48 -6 Q-58 -20 -69 -29 M-49 -2 Q-58 -9 -66 -13
             M-46 10 Q-56 30 -70 45 M-48 6 Q-58 20 -69 29 M-49 2 Q-58 9 -66 13"/>
  </g>

  <!-- Body -->
  <path stroke="white" stroke-width="2.4" stroke-linejoin="round"
        d="M99 -2 C86 -16 66 -48 26 -49 C-8 -49 -24 -22 -43 -11 C-48 -5 -48 5 -43 11
           C-24 22 -8 49 26 49 C62 48 82 24 95 9 L84 5 Z"/>

  <!-- Scales, gill and mouth -->
  <g fill="none" stroke="white" stroke-width="1.7" stroke-linecap="round">
    <path d="M33 -37.5 a7.88 7.5 0 0 0 0 15 M33 -22.5 a7.88 7.5 0 0 0 0 15 M33 -7.5 a7.88 7.5 0 0 0 0 15"/>
    <path d="M22 -44 a7.35 7 0 0 0 0 14 M22 -29.5 a7.35 7 0 0 0 0 14 M22 -14.5 a7.35 7 0 0 0 0 14"/>
    <path d="M11 -37 a7.35 7 0 0 0 0 14 M11 -22 a7.35 7 0 0 0 0 14 M11 -7 a7.35 7 0 0 0 0 14 M11 27 a7.35 7 0 0 0 0 14"/>
    <path d="M0 -29.5 a7.35 7 0 0 0 0 14 M0 -14.5 a7.35 7 0 0 0 0 14 M0 19 a7.35 7 0 0 0 0 14"/>
    <path d="M-11 -21.3 a7.14 6.8 0 0 0 0 13.6 M-11 -6.8 a7.14 6.8 0 0 0 0 13.6 M-11 7.7 a7.14 6.8 0 0 0 0 13.6"/>
    <path d="M-22 -13.3 a6.62 6.3 0 0 0 0 12.6 M-22 0.7 a6.62 6.3 0 0 0 0 12.6"/>
    <path d="M-32 -5.5 a5.78 5.5 0 0 0 0 11"/>
    <path stroke-width="2.4" d="M51 -36 C38 -16 40 16 54 34"/>
    <path d="M53 2 Q53 17 61 27 M85 5 Q77 10 70 5"/>
  </g>

  <!-- Side fin -->
  <path stroke="white" stroke-width="2" stroke-linejoin="round"
        d="M39 11 C28 7 14 9 1 14 C8 17 9 21 8 25 C15 26 18 30 19 35 C29 32 37 25 41 19 Z"/>
  <path fill="none" stroke="white" stroke-width="1.4" stroke-linecap="round"
        d="M34 14 Q23 13 13 16 M34 17 Q25 19 16 23 M35 20 Q30 25 24 29"/>

  <!-- Eye -->
  <circle cx="65" cy="-13" r="9.5" fill="white"/>
  <circle cx="65" cy="-13" r="6.8"/>
  <circle cx="66" cy="-13" r="4.2" fill="white"/>
</svg>
