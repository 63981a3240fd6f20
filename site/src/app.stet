view Page() {
  <main>
    <h1>"Under the Right Tree"</h1>
    <p>"Every species here is invented. Never use this page to judge a real mushroom."</p>
  </main>
}
