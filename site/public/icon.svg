<svg xmlns="http://www.w3.org/2000/svg" viewBox="-16 -16 32 32">
  <circle r="14.5" fill="#fff6e3" stroke="#b8366a" stroke-width="2"/>
  <path d="M0-14V14M-14 2H0M0-3H14" stroke="#5b4030" stroke-width="1.5"/>
  <circle cx="-6.5" cy="-5" r="4" fill="#de3b4b"/>
</svg>
