import ./views/ground { Ground }

view Page() {
  <main>
    <h1>"Under the Right Tree"</h1>
    <p>"Every species here is invented. Never use this page to judge a real mushroom."</p>
    <svg viewBox="0 0 3000 2000" role="img" aria-label="The forest"><Ground/></svg>
  </main>
}
