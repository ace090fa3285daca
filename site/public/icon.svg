<svg xmlns="http://www.w3.org/2000/svg" viewBox="0 0 3 3">
  <path fill="#ddc9f2" d="M0 0h3v3H0z"/>
  <path fill="#007a72" d="M0 0h1v3h1V1H0zM2 2h1v1H2z" opacity=".25"/>
  <path fill="#007a72" d="M0 0h1v1H0zM1 1h1v1H1zM2 2h1v1H2z"/>
</svg>
