header { display: flex; flex-wrap: wrap; align-items: center; margin-bottom: 0.7rem }
h1 { margin-right: auto; font-size: 1.3rem; font-style: italic }
