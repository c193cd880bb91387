<svg xmlns="http://www.w3.org/2000/svg" viewBox="0 0 1200 140" preserveAspectRatio="none" fill="#0e7490">
  <path opacity=".14" d="M0 80 90 30l60 22 70-44 110 58 90 14h380l70-34 50 14 80-40 90 36 110-16v100H0z"/>
  <path opacity=".25" d="M0 84q75-14 150 0t150 0 150 0 150 0 150 0 150 0 150 0 150 0v56H0z"/>
  <path opacity=".5" d="M0 112q100 16 200 0t200 0 200 0 200 0 200 0 200 0v28H0z"/>
</svg>
