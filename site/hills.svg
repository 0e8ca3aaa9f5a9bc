<svg xmlns="http://www.w3.org/2000/svg" viewBox="0 0 1200 300">
  <path fill="#8d6f9e" opacity=".18" d="M0 110Q90 20 200 70T420 90 640 50 900 90 1200 30V300H0Z"/>
  <path fill="#8d6f9e" opacity=".2" d="M0 170Q140 110 300 165T620 160 920 150 1200 130V300H0Z"/>
  <path fill="#66793f" opacity=".25" d="M0 225Q200 195 400 235T800 230 1200 215V300H0Z"/>
</svg>
